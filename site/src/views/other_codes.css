strong { white-space: normal; overflow-wrap: anywhere }
.other-codes :global(td):has(.current) { background: var(--paid-soft) }
.current { font-weight: 600 }
.blank { color: var(--muted-foreground); font-weight: 400 }
.needs { margin-top: 0.6rem; color: var(--muted-foreground); font-size: 0.875rem }
