.held-back { padding: 1.1rem 1.25rem; border: 1px dashed var(--held); border-radius: 8px; background: var(--held-soft); overflow-wrap: anywhere }
h2 { color: var(--held) }

.releases { display: grid; grid-template-columns: repeat(auto-fill, minmax(min(14rem, 100%), 1fr)); gap: 0.6rem; margin-block: 0.9rem; padding: 0; list-style: none }
li { margin: 0; padding: 0.7rem 0.85rem; border-radius: var(--radius); background: var(--paper); break-inside: avoid }
h3 { margin-bottom: 0.35rem; font-size: 1rem }
.payment { margin: 0.15rem 0 0; display: flex; justify-content: space-between; gap: 1rem; font-size: 0.875rem; font-variant-numeric: tabular-nums }
.payment :last-child { flex: none }
.still-held { color: var(--held) }
.open-lists, .unlisted { margin-top: 0.6rem }
.more { margin-bottom: 0.5rem }

.news { display: flex; flex-wrap: wrap; align-items: center; gap: 0.5rem; margin-top: 0.4rem }
.news span { font-weight: 600 }
