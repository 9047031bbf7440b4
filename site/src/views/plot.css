.border, .sweep, .selected, .cursor {
  position: absolute;
  inset-block: 0;
  min-width: 1px;
  pointer-events: none;
}

.border { border-left: 1px dashed var(--muted-foreground) }
.sweep { background: rgb(255 255 255 / 0.07) }

.selected {
  border-inline: 1px solid color-mix(in srgb, var(--highlight) 70%, transparent);
  background: color-mix(in srgb, var(--highlight) 15%, transparent);
}

.cursor { z-index: 1; background: var(--foreground) }
