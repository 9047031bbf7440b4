.highlight {
  stroke: var(--highlight);
  stroke-width: 1500;
}

.cursor {
  fill: rgb(255 255 255 / 0.35);
  stroke: #d6246e;
  stroke-width: 2;
  vector-effect: non-scaling-stroke;
}
