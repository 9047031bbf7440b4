.toolbar {
  display: flex;
  flex-wrap: wrap;
  align-items: center;
  gap: 8px;
  min-height: 50px;
  padding: 6px 14px;
}

button { flex: none }
.previewing { background: var(--preview); color: white }

p {
  flex: 1 1 14rem;
  margin: 0 0 0 4px;
  color: var(--muted-foreground);
  font-size: 0.85rem;
  line-height: 1.2;
}
