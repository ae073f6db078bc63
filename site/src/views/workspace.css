.workspace { display: grid; grid-template: "aside sheet" / 23rem minmax(0, 1fr); align-items: start; gap: 1.5rem 2rem }
aside { grid-area: aside }
.sheet { grid-area: sheet }
