@import "stet/look";

@palette { color: #f2b84b; gray: cool }

main {
  display: grid;
  height: 100dvh;
}

.stage {
  position: relative;
  overflow: hidden;
  background: #0a0918;
}

.stage canvas {
  position: absolute;
  width: 100%;
  height: 100%;
  cursor: crosshair;
  touch-action: none;
}
