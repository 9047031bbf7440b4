.smoothing { display: grid; gap: 12px }

.advice { display: flex; align-items: center; gap: 12px }
.advice p { flex: 1; margin: 0; color: var(--muted-foreground); font-size: 0.93rem; line-height: 1.35 }
.advice strong { color: var(--foreground) }
.advice button[aria-pressed="true"] { background: var(--preview); color: white }

figure { margin: 0 }
figcaption, .note { margin: 0; color: var(--muted-foreground); font-size: 0.85rem }

.bars {
  position: relative;
  display: flex;
  height: 116px;
  margin: 8px 0 14px;
  border-bottom: 1px solid var(--border);
}

.bars button {
  position: relative;
  flex: 1;
  min-width: 0;
  height: 100%;
  padding: 0;
  background: none;
}

.bar {
  position: absolute;
  inset: auto 3px 0;
  min-height: 2px;
  border-radius: 3px 3px 0 0;
  background: var(--muted-foreground);
  opacity: 0.55;
}

.enough .bar { background: var(--wobble) }
button:hover .bar { opacity: 0.8 }
[aria-pressed="true"] .bar { background: var(--preview-light); opacity: 1 }

.setting {
  position: absolute;
  inset: 100% 0 auto;
  padding-top: 3px;
  color: var(--muted-foreground);
  font-size: 0.75rem;
  text-align: center;
}

[aria-pressed="true"] .setting { color: var(--foreground); font-weight: 700 }

.steady {
  position: absolute;
  inset-inline: 0;
  border-bottom: 1px dashed var(--wobble);
  color: var(--wobble);
  font-size: 0.75rem;
  text-align: right;
}

/* The slider's thumb lines up with the middle of each bar. */
input { width: auto; margin: 0 calc(100% / 22 - 8px); accent-color: var(--preview-light) }

dl { display: flex; justify-content: space-between; gap: 6px; margin: 0; white-space: nowrap }
dt { color: var(--muted-foreground); font-size: 0.78rem; font-weight: 400 }
dd { margin: 0; font-size: 1.2rem; font-weight: 600; font-variant-numeric: tabular-nums }
