.welcome { display: grid; align-items: center; gap: 2rem 3rem }
.opening { display: grid; gap: 1.25rem; max-width: 33rem }
h1 { font-size: clamp(2rem, 3.4vw, 2.75rem); line-height: 1.08 }
.lead { color: var(--muted-foreground); font-size: 1.05rem }
