.shapes {
  display: grid;
  grid-template-columns: repeat(3, 1fr);
  gap: 0.4rem;
}

button {
  gap: 0.3rem;
  padding-inline: 0;
  font-size: 0.8125rem;
}

button[aria-pressed="true"] {
  border-color: var(--primary);
  color: var(--primary-text);
}

svg {
  width: 1.05rem;
  fill: none;
  stroke: currentColor;
  stroke-width: 2;
  stroke-linecap: round;
  stroke-linejoin: round;
}
