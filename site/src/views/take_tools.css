.takes { display: flex; align-items: center; gap: 2px }

/* If its width followed the name, choosing a take could wrap the toolbar and move the paper. */
.title {
  width: 5.5rem;
  text-align: start;
  overflow: hidden;
  text-overflow: ellipsis;
  white-space: nowrap;
}
