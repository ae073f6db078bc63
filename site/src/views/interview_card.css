.question { display: grid; gap: 0.4rem; padding: 1.25rem; border-top: 3px solid var(--paid); animation: arrive 0.25s ease-out }
.question :global(form) { gap: 0.85rem; outline: none }
.question :global(h2) { font-size: 1.4rem; line-height: 1.2 }
.question :global(hgroup p) { margin-top: 0.4rem; font-size: 0.875rem; overflow-wrap: anywhere }
.question :global(footer) { justify-content: end }

ol { margin: 0.4rem 0 0; padding: 0; list-style: none; font-size: 0.85rem }
li { display: flex; align-items: start; justify-content: space-between; gap: 0.5rem; margin: 0; padding-block: 0.5rem; border-bottom: 1px solid var(--rule) }
li div { overflow-wrap: anywhere }
li p, .left-out { color: var(--muted-foreground) }
li button { flex: none; color: var(--paid) }
.current strong { color: var(--paid) }
.left-out { margin-top: 0.6rem; font-size: 0.85rem; font-style: italic }

@keyframes arrive { from { opacity: 0; translate: 0 6px } }
@media (prefers-reduced-motion) { .question { animation: none } }
