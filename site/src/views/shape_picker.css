.shapes {
  display: grid;
  grid-template-columns: repeat(3, 1fr);
  gap: 0.4rem;
}

button {
  gap: 0.3rem;
  padding-inline: 0;
  font-size: 0.8125rem;
}

button[aria-pressed="true"] {
  background: #ffc8611f;
  box-shadow: inset 0 0 0 1px var(--primary);
  color: var(--primary);
}

svg {
  width: 1.05rem;
  fill: none;
  stroke: currentColor;
  stroke-width: 2;
  stroke-linecap: round;
  stroke-linejoin: round;
}

@media (forced-colors: active) {
  button[aria-pressed="true"] {
    background: Highlight;
    box-shadow: none;
    color: HighlightText;
  }
}
