.highlight {
  stroke: var(--highlight);
  stroke-width: 1500;
}

.cursor, .tether, .behind {
  stroke: #d6246e;
  stroke-width: 2;
  vector-effect: non-scaling-stroke;
}

.cursor { fill: rgb(255 255 255 / 0.35) }
.behind { fill: var(--preview); stroke: white }
