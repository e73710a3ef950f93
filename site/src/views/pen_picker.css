.pens,
.pens > div {
  display: flex;
  justify-content: space-between;
  gap: 0.25rem;
}

input {
  --ink: oklch(0.76 0.16 var(--hue));
  appearance: none;
  width: 1.5rem;
  height: 1.5rem;
  margin: 0;
  border: 0;
  border-radius: 50%;
  background: var(--ink);
  cursor: pointer;
}

.brush {
  background: radial-gradient(var(--ink) var(--radius), var(--muted) calc(var(--radius) + 1px));
}

input:checked {
  box-shadow: 0 0 0 2px var(--panel), 0 0 0 3.5px var(--foreground);
}
