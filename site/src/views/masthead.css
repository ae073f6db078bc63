.masthead { display: flex; flex-wrap: wrap; align-items: center; justify-content: space-between; gap: 0.5rem; min-height: 3.75rem; margin-bottom: 1.5rem; padding-block: 0.6rem; border-bottom: 1px solid var(--rule) }
.wordmark { display: flex; align-items: center; gap: 0.5rem; color: var(--paid); font: 600 1.2rem var(--font-heading) }
.tools { display: flex; gap: 0.25rem }

@media (max-width: 40rem) { .wordmark { font-size: 1.05rem } }
