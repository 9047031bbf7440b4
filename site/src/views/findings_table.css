.findings { max-height: 100%; white-space: nowrap }
.findings :global(td), .findings :global(th) { padding-inline: 8px }

.row-link { display: inline-flex; align-items: center; gap: 6px; font-weight: 600 }
.row-link :global(svg) { color: var(--kind) }
