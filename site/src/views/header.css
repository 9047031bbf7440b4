.bar {
  display: flex;
  flex-wrap: wrap;
  align-items: center;
  gap: 6px 8px;
  padding: 7px 14px;
  border-bottom: 1px solid var(--border);
}

h1 {
  display: flex;
  align-items: center;
  gap: 8px;
  margin: 0 12px 0 0;
  font-size: 1.05rem;
}

h1 :global(svg) { color: var(--highlight) }

.title {
  max-width: 16rem;
  overflow: hidden;
  text-overflow: ellipsis;
  white-space: nowrap;
}

.facts { margin: 0 0 0 4px; color: var(--muted-foreground); font-size: 0.85rem }
