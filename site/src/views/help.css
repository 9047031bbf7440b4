.help { width: min(78rem, 100vw - 2rem); max-width: none }

.parts {
  display: grid;
  grid-template-columns: repeat(auto-fit, minmax(16rem, 1fr));
  gap: 16px 40px;
}

h2 { margin: 0 0 12px; outline: none }
h2.later { margin-top: 24px }
h3 { display: flex; align-items: center; gap: 6px; margin: 14px 0 2px; font-size: 1rem }
h3 :global(svg) { color: var(--kind) }
p { margin: 0; color: var(--muted-foreground) }
.aside { margin-top: 14px; font-size: 0.85rem }
