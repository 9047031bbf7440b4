@import "stet/look";

@palette { color: #f5c542; gray: cool }

:root {
  --font-size: 14px;
  --paper: #f8f3e7;
  --ink: #23202b;
  --highlight: #f5c542;
  --pressure: #a99bff;
  --speed: #5cc8ee;
  --wobble: #8fdc8a;
  --preview: #1560d4;
  --preview-light: #7db2ff;
  --ghost: #cfc7b6;
}

/* Each kind of finding has one color, wherever it shows. */
.hook { --kind: #ff9440 }
.ceiling { --kind: #b98bff }
.dropout { --kind: #ff5c72 }

.app {
  display: grid;
  grid-template: auto minmax(0, 1fr) / minmax(0, 1fr);
  height: 100dvh;
  min-height: 620px;
}

.app > main {
  display: grid;
  grid-template:
    "drawing report" minmax(0, 1fr)
    "timeline closeup" clamp(240px, 33vh, 400px) / minmax(0, 1fr) clamp(350px, 28vw, 460px);
  gap: 1px;
  background: var(--border);
}

.app > main > * {
  min-width: 0;
  min-height: 0;
  background: var(--background);
}

.drawing {
  grid-area: drawing;
  display: flex;
  flex-direction: column;
}

@media (max-width: 900px) {
  .app { height: auto }

  .app > main {
    grid-template: "drawing" auto "timeline" 350px "closeup" auto "report" auto / minmax(0, 1fr);
  }
}
