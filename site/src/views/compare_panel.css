.compare { display: grid; grid-template-columns: minmax(0, 1fr); gap: 10px }
.sides { display: grid; grid-template-columns: repeat(2, minmax(0, 1fr)); gap: 10px }
select { width: 100%; min-width: 0; text-overflow: ellipsis }

.changes :global(table) { width: 100%; min-width: 0; table-layout: auto }
.changes :global(td), .changes :global(th) { height: auto; padding: 6px; font-size: 0.9rem; white-space: normal }

.change { color: var(--muted-foreground) }
.better { color: var(--wobble); font-weight: 600 }
.worse { color: #ff8696; font-weight: 600 }

.doubt { margin: 0; font-size: 0.9rem; overflow-wrap: anywhere }
.note { margin: 0; color: var(--muted-foreground); font-size: 0.85rem }

.advised { display: block; margin: 0 }
dt { color: var(--muted-foreground); font-size: 0.78rem; font-weight: 400 }
dd { margin: 0; font-size: 0.9rem }
