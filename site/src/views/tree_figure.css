figure { margin: 0; overflow: hidden }
figcaption, .person-panel { margin: 0; padding: 0.6rem clamp(0.9rem, 2.5vw, 1.75rem); border-top: 1px solid var(--rule) }
figcaption { color: var(--muted-foreground); font-size: 0.85rem }

.person-panel { padding-block: 0.9rem 1.1rem }
header { display: flex; flex-wrap: wrap; align-items: center; gap: 0.5rem }
h2 { margin-inline-end: auto; font-size: 1.25rem }
h2 small { color: var(--muted-foreground); font: 400 0.85rem var(--font-sans) }
ol { margin: 0.6rem 0 0; padding-inline-start: 1.25rem }
li::marker { color: var(--paid); font-weight: 600 }

@media screen {
  /* The zoom buttons have a strip of their own, which they share with the note that there's more. */
  figure :global(.zoomable) { padding-bottom: 3rem }
  .more-tree { display: flex; align-items: center; height: 3rem; margin: -3rem 8rem 0 clamp(0.9rem, 2.5vw, 1.75rem); font-size: 0.85rem; font-weight: 600; line-height: 1.2 }

  /* A wide family is drawn small, and needs some height to be zoomed into. */
  figure :global(.tree) { min-height: max(min(20rem, 70vw), min(var(--readable-height), 70svh)) }
}

/* If the sheet is too short for the figure, each box down to the tree gives way, and the note doesn't. */
@media print {
  figure, figure :global(div:has(.tree)) { display: flex; flex: 0 1 auto; flex-direction: column; align-items: stretch; min-height: 0 }
  figure :global(.tree) { min-height: 0 }
}
