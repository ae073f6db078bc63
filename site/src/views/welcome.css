.welcome { display: grid; grid-template-columns: minmax(0, 31rem) minmax(0, 1fr); align-items: center; gap: 2.5rem 3.5rem }
.opening { display: grid; gap: 1.25rem }
.opening > :global(*), footer p { margin: 0 }
h1 { font-size: clamp(2rem, 3.4vw, 2.9rem); line-height: 1.08 }
.lead { color: var(--muted-foreground); font-size: 1.05rem }

.showcase { padding: 0.5rem clamp(0.75rem, 2vw, 1.5rem) 1.25rem }
.specimen { display: grid; align-items: center; min-height: min(29rem, 60vw) }
footer { display: flex; flex-wrap: wrap; align-items: center; gap: 0.75rem 1.5rem }
footer p { flex: 1 1 16rem; font: italic 1.05rem / 1.35 var(--font-heading) }

@media (max-width: 60rem) { .welcome { grid-template-columns: minmax(0, 1fr) } }
