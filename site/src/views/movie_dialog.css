[role="radiogroup"] {
  display: grid;
  grid-template-columns: repeat(3, 1fr);
  gap: 0.4rem;
}

label {
  position: relative;
  display: block;
  padding: 0.5rem 0;
  border-radius: var(--radius);
  box-shadow: inset 0 0 0 1px var(--border);
  text-align: center;
}

label:has(:checked) {
  background: #ffc8611f;
  box-shadow: inset 0 0 0 1px var(--primary);
  color: var(--primary);
}

/* Each radio button is as large as its label, and shows only as a ring when it has the focus. */
input,
input:checked {
  appearance: none;
  position: absolute;
  inset: 0;
  width: 100%;
  height: 100%;
  margin: 0;
  border: 0;
  border-radius: inherit;
  background: none;
  box-shadow: none;
  cursor: pointer;
}

/* A high-contrast theme has no shadows. */
@media (forced-colors: active) {
  input:checked {
    border: 2px solid CanvasText;
  }
}

input::before,
input::after {
  content: none;
}

small {
  display: block;
  color: var(--muted-foreground);
  font-size: 0.75rem;
  font-weight: 400;
}

/* Every format gets the same height, so that the buttons stay where they are. */
canvas {
  width: 100%;
  height: min(14rem, 30dvh);
  object-fit: contain;
}

[role="status"] {
  text-align: center;
}
