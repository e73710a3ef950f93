.mirror {
  display: grid;
  grid-template-columns: auto 1fr;
  align-items: center;
  gap: 0.1rem 0.65rem;
}

.letter {
  grid-row: span 2;
  display: grid;
  place-items: center;
  width: 1.6rem;
  aspect-ratio: 1;
  border-radius: 50%;
  background: var(--quick-mirror);
  color: var(--night);
  font-size: 0.8125rem;
  font-weight: 700;
}

.letter.slow {
  background: var(--slow-mirror);
}

/* The track shows what one bounce makes of the pen's ink. */
.mirror :global(.tint) {
  --track: linear-gradient(
    to right in oklch increasing hue,
    oklch(0.8 0.17 calc(var(--hue) - 90)),
    oklch(0.8 0.17 calc(var(--hue) + 90))
  );
}

.mirror :global(.tint::-webkit-slider-runnable-track) {
  background: var(--track) center / 100% 4px no-repeat;
}

.mirror :global(.tint::-webkit-slider-thumb) {
  border-image: none;
  background: var(--foreground);
}

.mirror :global(.tint::-moz-range-track) {
  background: var(--track);
}
