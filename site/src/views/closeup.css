.closeup {
  grid-area: closeup;
  display: flex;
  flex-direction: column;
  gap: 8px;
  padding: 12px 14px 10px;
}

.glass {
  position: relative;
  flex: 1;
  display: grid;
  place-items: center;
  min-height: 160px;
  overflow: hidden;
  border: 1px dashed var(--border);
  border-radius: 4px;
}

.glass:has(svg) { border: none; background: var(--paper) }
p { max-width: 15rem; margin: 0; color: var(--muted-foreground); text-align: center }

svg {
  position: absolute;
  inset: 0;
  width: 100%;
  height: 100%;
  fill: none;
  stroke-linecap: round;
  stroke-linejoin: round;
}

path { vector-effect: non-scaling-stroke }
.rims { stroke: var(--ink); stroke-width: 5 }
.samples { stroke: var(--highlight); stroke-width: 3.5 }

dl { display: flex; justify-content: space-between; gap: 6px; margin: 0; white-space: nowrap }
dt { color: var(--muted-foreground); font-size: 0.78rem; font-weight: 400 }
dd { margin: 0; font-size: 0.93rem; font-variant-numeric: tabular-nums }
