.gift { display: grid; grid-template-columns: minmax(0, 1fr) 9rem; align-items: center; overflow-wrap: anywhere }
.gift small { display: block; color: var(--muted-foreground); font-weight: 400 }
.gift input { text-align: end }
