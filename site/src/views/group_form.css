.person { display: grid; grid-template-columns: minmax(0, 1fr) auto; gap: 0.35rem 0.25rem }
.add { justify-self: start; color: var(--paid) }
.hint { color: var(--muted-foreground); font-size: 0.8rem; overflow-wrap: anywhere }
