.toolbar {
  display: flex;
  flex-wrap: wrap;
  align-items: center;
  gap: 8px;
  min-height: 50px;
  padding: 6px 14px;
}

button { flex: none }
.previewing { background: var(--preview); color: white }

/* Remove and Clear keep their words where room is short, since their icons could be mistaken. */
@media (max-width: 1200px) {
  .erase { padding-inline: 5px }
  .erase :global(svg) { display: none }
}

/* The hint gives way rather than wrap the toolbar, which would move the paper. */
p {
  flex: 1;
  container-type: inline-size;
  margin: 0 0 0 4px;
  color: var(--muted-foreground);
  font-size: 0.85rem;
  line-height: 1.2;
}

@container (max-width: 13rem) {
  p span { display: none }
}
