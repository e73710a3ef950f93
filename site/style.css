@import "stet/look";

@palette { color: #ffc861; gray: cool }

/* The canvas's own colors are in src/paint/colors.stet. */
:root {
  --night: #0a0918;
  --panel: #131226;
  --floating: #131226f7;
  --quick-mirror: #cfd6f2;
  --slow-mirror: #ffc861;
  --font-heading: "Iowan Old Style", "Palatino Linotype", Palatino, Georgia, serif;
  background: var(--night);
}

main {
  --secondary: #24233d;
  --popover: #1d1c35;
  --card: #1d1c35;
  --border: #302f4d;
  --muted: #24233d;
  --accent: #2e2d4c;
  --muted-foreground: #a7a8c6;
  display: grid;
  grid-template: "controls stage" minmax(0, 1fr) "progress stage" auto / 20rem 1fr;
  height: 100dvh;
}

main.stage-only {
  grid-template: "stage" 100dvh / 100%;
}

.stage-only aside {
  display: none;
}

.stage {
  grid-area: stage;
  position: relative;
  overflow: hidden;
  background: var(--night);
}

.stage canvas {
  position: absolute;
  width: 100%;
  height: 100%;
  cursor: crosshair;
  touch-action: none;
  user-select: none;
}

.floating {
  position: absolute;
  display: flex;
  align-items: center;
  gap: 0.125rem;
  padding: 0.25rem;
  border-radius: 2rem;
  background: var(--floating);
  box-shadow: 0 0 0 1px #ffffff14;
}

.toolbar {
  inset: 0.75rem 0.75rem auto auto;
}

.floating button {
  border-radius: 2rem;
}

aside {
  grid-area: controls;
  display: flex;
  flex-direction: column;
  gap: 1.25rem;
  padding: 1.25rem;
  overflow-y: auto;
  background: var(--panel);
}

aside section {
  display: grid;
  gap: 0.65rem;
}

aside footer {
  display: grid;
  grid-template-columns: 1fr 1fr;
  gap: 0.5rem;
  margin-top: auto;
}

h1 {
  font-size: 1.6rem;
  font-weight: 500;
  line-height: 1.1;
}

/* The title lags too. */
h1 span {
  display: block;
  color: var(--slow-mirror);
  font-style: italic;
  text-shadow: 0.2em 0 0.1em #ff8a6b59, 0.45em 0 0.2em #e77fe04d;
}

aside h2 {
  display: flex;
  align-items: baseline;
  justify-content: space-between;
  font: 600 0.875rem var(--font-sans);
}

aside h2 small {
  color: var(--muted-foreground);
  font-size: 0.75rem;
  font-weight: 400;
}

.switches {
  display: flex;
  justify-content: space-between;
}

.switches label {
  font-size: 0.8125rem;
}

input[type="range"] {
  width: 100%;
  min-width: 0;
  height: 1.5rem;
  margin: 0;
}

.toasts {
  --toasts-inset: 4rem 0.75rem auto auto;
}

dialog {
  width: 36rem;
}

dialog.movie {
  width: 27rem;
}

dl.shortcuts {
  columns: 2;
  column-gap: 2rem;
  font-size: 0.8125rem;
}

/* A phone has the stage on top, and the controls scroll under it. */
@media (width < 44rem) and (orientation: portrait) {
  main {
    grid-template: "stage" 60dvh "controls" minmax(0, 1fr) "progress" auto / 100%;
  }
}

/* The controls are packed closer wherever they'd otherwise have to scroll. */
@media (width < 44rem) or (height < 48rem) {
  aside {
    gap: 0.9rem;
    padding-block: 0.9rem;
  }

  h1 {
    font-size: 1.2rem;
  }

  h1 span {
    display: inline;
  }
}
