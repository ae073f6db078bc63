header { display: flex; align-items: center; justify-content: space-between; gap: 1rem }
select { width: auto }
header p { margin: 0; font-weight: 600 }
dl { display: block; font-size: 0.85rem }
dt { margin-top: 0.7rem; color: var(--foreground); font-weight: 600 }
dd { margin: 0; color: var(--muted-foreground) }
