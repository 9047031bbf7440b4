.ring {
  fill: var(--kind);
  fill-opacity: 0.14;
  stroke: var(--kind);
  stroke-width: 180;
}

.tint { stroke: var(--kind); stroke-opacity: 0.55; stroke-width: 1700 }

.flag {
  position: absolute;
  bottom: 0;
  display: grid;
  place-items: center;
  width: 18px;
  height: 18px;
  min-height: 0;
  padding: 0;
  border-radius: 5px 5px 0 0;
  background: var(--kind);
  color: #17141c;
  translate: -50%;
}

.flag :global(svg) { width: 12px; height: 12px; stroke-width: 3 }
