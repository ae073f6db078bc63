.shares :global(td:last-child) { flex-basis: 100%; grid-column: 1 / -1 }
small { display: block; color: var(--muted-foreground) }
.who { width: max-content; max-width: 11rem; overflow-wrap: anywhere; white-space: normal }
.fraction { color: var(--paid); font: 600 1.1rem / 1.2 var(--font-heading); font-variant-numeric: lining-nums }
.fraction.long { font-size: 0.875rem }
.held { color: var(--held) }
.why { color: var(--muted-foreground); font-size: 0.85rem }
.unit { width: fit-content; margin-bottom: 0.6rem }
.unit-note { margin-bottom: 0.6rem; color: var(--muted-foreground); font-size: 0.85rem }
.total { padding-top: 0.6rem; border-top: 3px double var(--faint); text-align: end }

dl { display: grid; grid-template-columns: fit-content(30%) minmax(0, 1fr); gap: 0.4rem 1.25rem; font-size: 0.875rem; overflow-wrap: anywhere }
dt { color: var(--foreground); font-weight: 600 }
dd { margin: 0; color: var(--muted-foreground) }

@media (min-width: 40rem) { .shares :global(td) { padding-block: 0.7rem; vertical-align: top } }

/* The screen's first heading comes after the paper's, and still has to line up with its column. */
.print-only:first-child + :global(th) { padding-inline-start: 0 }

@media print {
  .shares :global(th:has(button)) { display: none }
  .figures { text-align: end; white-space: nowrap }
}
