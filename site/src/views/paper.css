.easel {
  flex: 1;
  display: grid;
  place-items: center;
  margin: 0 14px 12px;
  container-type: size;
}

/* The paper keeps its shape, so that one scale turns the pointer's position into a point on it. */
.paper {
  position: relative;
  width: min(100cqw, 200cqh);
  aspect-ratio: 2;
  overflow: hidden;
  border-radius: 4px;
  background: var(--paper);
  touch-action: none;
  user-select: none;
}

svg {
  position: absolute;
  inset: 0;
  width: 100%;
  height: 100%;
  fill: none;
  stroke-linecap: round;
  stroke-linejoin: round;
  pointer-events: none;
}

.finished { will-change: transform }
.surface { position: absolute; inset: 0 }
.nib { cursor: crosshair }

.invitation {
  position: absolute;
  inset: 0;
  display: grid;
  place-content: center;
  gap: 4px;
  margin: 0;
  padding: 1rem;
  color: #6b6457;
  text-align: center;
}

.invitation strong { font-size: 1.4rem }

.sweep {
  fill: rgb(0 0 0 / 0.04);
  stroke: var(--ink);
  stroke-dasharray: 4 4;
  vector-effect: non-scaling-stroke;
}

@media (max-width: 900px) {
  .easel { flex: none; aspect-ratio: 2 }
}
