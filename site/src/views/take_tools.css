.takes { display: flex; align-items: center; gap: 2px }

.title {
  max-width: 6.5rem;
  overflow: hidden;
  text-overflow: ellipsis;
  white-space: nowrap;
}
