figure { margin: 0; overflow: hidden }
figcaption, .person-panel { margin: 0; padding: 0.6rem clamp(0.9rem, 2.5vw, 1.75rem); border-top: 1px solid var(--rule) }
figcaption { color: var(--muted-foreground); font-size: 0.85rem }

.person-panel { padding-block: 0.9rem 1.1rem }
header { display: flex; flex-wrap: wrap; align-items: center; gap: 0.5rem }
h2 { margin-inline-end: auto; font-size: 1.25rem }
h2 small { color: var(--muted-foreground); font: 400 0.85rem var(--font-sans) }
ol { margin: 0.6rem 0 0; padding-inline-start: 1.25rem }
li::marker { color: var(--paid); font-weight: 600 }

/* This keeps the zoom buttons off the lowest cards. */
figure :global(.tree) { padding-block: 0.5rem 2.25rem }

/* A wide family is drawn small, and needs some height to be zoomed into. */
@media screen { figure :global(.tree) { min-height: min(20rem, 70vw) } }
