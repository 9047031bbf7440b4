.lane {
  position: relative;
  min-height: 0;
  border-top: 1px solid var(--border);
  pointer-events: none;
}

.pressure { color: var(--pressure) }
.speed { color: var(--speed) }
.wobble { color: var(--wobble) }

svg {
  position: absolute;
  top: 6px;
  width: 100%;
  height: calc(100% - 9px);
  overflow: visible;
}

path {
  fill: none;
  stroke: currentColor;
  stroke-width: 1.25;
  stroke-linecap: round;
  stroke-linejoin: round;
  vector-effect: non-scaling-stroke;
}

.zero { stroke: var(--border) }
.area { fill: currentColor; fill-opacity: 0.16; stroke: none }
.dots { stroke-width: 4 }

.smoothed { color: var(--preview-light) }
.take:has(.smoothed) > .trace { opacity: 0.35 }
.aside { opacity: 0.55 }

.top {
  position: absolute;
  top: 1px;
  right: 0;
  padding: 0 4px;
  border-radius: 3px;
  background: color-mix(in srgb, var(--background) 75%, transparent);
  color: var(--muted-foreground);
  font-size: 0.72rem;
}

.absent {
  position: absolute;
  inset-block: 0;
  display: grid;
  place-items: safe center;
  overflow: hidden;
}

.absent p { margin: 0; color: var(--muted-foreground); line-height: 1.15; text-align: center }
