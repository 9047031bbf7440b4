.bar {
  display: flex;
  flex-wrap: wrap;
  align-items: center;
  gap: 6px 8px;
  padding: 7px 14px;
  border-bottom: 1px solid var(--border);
}

h1 {
  display: flex;
  align-items: center;
  gap: 8px;
  margin: 0 12px 0 0;
  font-size: 1.05rem;
}

h1 :global(svg) { color: var(--highlight) }

.title {
  max-width: 16rem;
  overflow: hidden;
  text-overflow: ellipsis;
  white-space: nowrap;
}

/* It gives way rather than wrap, which would move the paper from under the pen. */
.facts {
  flex: 1 1 0;
  margin: 0 0 0 4px;
  overflow: hidden;
  color: var(--muted-foreground);
  font-size: 0.85rem;
  text-overflow: ellipsis;
  white-space: nowrap;
}

@media (max-width: 640px) {
  .bar { column-gap: 0 }
  .sessions { order: 1; width: 100% }
  .word { position: absolute; clip-path: inset(50%) }
}
