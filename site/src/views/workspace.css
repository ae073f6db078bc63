.workspace {
  display: grid;
  grid-template: "asking sheet" auto "aside sheet" 1fr / 22rem minmax(0, 1fr);
  align-items: start;
  column-gap: 2rem;
}

.asking { grid-area: asking; margin-bottom: 1.5rem }
.sheet { grid-area: sheet; display: grid; grid-template-columns: minmax(0, 1fr); gap: 1.5rem }
.first-sheet { display: contents }
aside { grid-area: aside; display: grid; gap: 1.5rem }
h1 { outline: none; font-size: clamp(1.5rem, 2.6vw, 2rem); scroll-margin-top: 10rem }

.statement { display: grid; grid-template-columns: minmax(0, 1fr); gap: 2.25rem; padding: clamp(0.9rem, 2.5vw, 1.75rem) }
.statement :global(h2) { margin-bottom: 0.6rem; font-size: 1.35rem }

@media (max-width: 60rem) {
  .workspace { grid-template: "asking" auto "sheet" auto "aside" 1fr / minmax(0, 1fr) }
  aside { margin-top: 2rem }
}

@media print {
  .workspace, .sheet, .statement, aside { display: block }

  /* On paper 100vh is one sheet, inside its margins, and the masthead has up to 5.5rem of it. The box
     is inline so that it's laid out in one piece, or the figure would go to the next sheet unshrunk. */
  .first-sheet { display: inline-flex; flex-direction: column; width: 100%; vertical-align: top; max-height: calc(100vh - 5.5rem) }
  .statement { padding: 0 }
  .statement > :global(*), aside > :global(*) { margin-top: 1.5rem }
}
