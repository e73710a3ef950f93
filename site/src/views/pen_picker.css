header,
[role="radiogroup"] {
  display: flex;
  align-items: center;
  justify-content: space-between;
  gap: 0.75rem;
}

input {
  --ink: oklch(calc(0.79 + 0.08 * cos((var(--hue) - 110) * 1deg)) 0.17 var(--hue));
  appearance: none;
  width: 1.8rem;
  height: 1.8rem;
  margin: 0;
  border: 0;
  border-radius: 50%;
  background: var(--ink);
  cursor: pointer;
}

.brush {
  background: radial-gradient(var(--ink) var(--radius), var(--muted) calc(var(--radius) + 1px));
}

input::before,
input::after {
  content: none;
}

input:checked {
  box-shadow: 0 0 0 2px var(--panel), 0 0 0 3.5px var(--foreground);
}

/* A high-contrast theme would take away the swatches and the ring, so only the rings follow it. */
@media (forced-colors: active) {
  input {
    forced-color-adjust: none;
  }

  input:checked {
    box-shadow: 0 0 0 2px Canvas, 0 0 0 4px CanvasText;
  }

  input:focus-visible {
    outline: 2px solid Highlight;
    outline-offset: 5px;
  }
}
