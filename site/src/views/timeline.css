.timeline {
  grid-area: timeline;
  display: grid;
  grid-template:
    "header header" auto
    ". names" 20px
    ". flags" 20px
    "readings plot" minmax(0, 1fr)
    ". scale" 20px
    ". overview" 16px / 78px minmax(0, 1fr);
  padding: 6px 14px 10px;
  font-variant-numeric: tabular-nums;
}

header {
  grid-area: header;
  display: flex;
  align-items: center;
  gap: 4px;
}

header button { flex: none }

h2 { margin: 0; width: 74px; flex: none; font-size: 0.95rem }

.position {
  margin: 0;
  overflow: hidden;
  color: var(--muted-foreground);
  font-size: 0.85rem;
  text-overflow: ellipsis;
  white-space: nowrap;
}

.readings {
  grid-area: readings;
  display: grid;
  grid-template: repeat(3, 1fr) / 1fr;
  gap: 0;
  margin: 0;
}

.readings > div { padding-top: 4px; border-top: 1px solid var(--border) }
dt { color: inherit; font-size: 0.85rem; font-weight: 600 }
dd { margin: 0; color: var(--foreground); font-size: 0.85rem }
.pressure { color: var(--pressure) }
.speed { color: var(--speed) }
.wobble { color: var(--wobble) }

.names { grid-area: names; position: relative; overflow: hidden }
.names > :global(div) { position: absolute; inset-block: 0; padding-right: 2px }

.names button {
  display: block;
  width: 100%;
  height: 100%;
  min-height: 0;
  padding: 0 min(4px, 10%);
  overflow: hidden;
  border-radius: 4px;
  background: var(--muted);
  color: var(--muted-foreground);
  font-size: 0.78rem;
  text-align: center;
  text-overflow: ellipsis;
  white-space: nowrap;
}

.names [aria-pressed="true"] {
  background: color-mix(in srgb, var(--highlight) 22%, transparent);
  color: var(--foreground);
  font-weight: 600;
}

.flags { grid-area: flags; position: relative }

.plot {
  grid-area: plot;
  position: relative;
  display: grid;
  grid-template-rows: repeat(3, 1fr);
  overflow: hidden;
  cursor: text;
  touch-action: pan-y;
  user-select: none;
}

.scale {
  grid-area: scale;
  position: relative;
  overflow: hidden;
  border-top: 1px solid var(--border);
  color: var(--muted-foreground);
  font-size: 0.72rem;
}

.scale span {
  position: absolute;
  padding-left: 3px;
  border-left: 1px solid var(--muted-foreground);
  white-space: nowrap;
}

.overview {
  grid-area: overview;
  position: relative;
  border-radius: 4px;
  background: var(--muted);
  cursor: ew-resize;
  touch-action: none;
  user-select: none;
}

.stroke, .shown { position: absolute; min-width: 1px; pointer-events: none }
.stroke { inset-block: 6px; background: var(--muted-foreground); opacity: 0.6 }
.chosen { inset-block: 4px; background: var(--highlight); opacity: 1 }

.shown {
  inset-block: 0;
  min-width: 4px;
  border: 1px solid var(--muted-foreground);
  border-radius: 4px;
  background: rgb(255 255 255 / 0.08);
}

@media (max-width: 640px) {
  header { flex-wrap: wrap }
  .position { order: 1; width: 100% }
  .scale span:nth-of-type(even) { color: transparent }
}
