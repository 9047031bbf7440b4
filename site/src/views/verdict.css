.verdict { display: grid; gap: 8px }

article {
  padding: 10px 12px;
  border-radius: var(--radius);
  background: var(--card);
  border: 1px solid var(--border);
}

h3 { display: flex; align-items: center; gap: 8px; margin: 0; font-size: 1rem }
.badge { margin-left: auto }
p { margin: 5px 0 0; color: var(--muted-foreground); font-size: 0.93rem; line-height: 1.35 }
strong { color: var(--foreground) }
.mark { margin-right: 5px; color: var(--kind) }
.mark :global(svg) { display: inline; vertical-align: -0.15em }
