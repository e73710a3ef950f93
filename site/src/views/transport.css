.transport {
  inset: auto 0.75rem 0.75rem;
  max-width: 32rem;
  margin-inline: auto;
}

input {
  flex: 1;
}

.counter {
  min-width: 5rem;
  color: var(--muted-foreground);
  font-size: 0.8125rem;
  font-variant-numeric: tabular-nums;
  text-align: center;
  white-space: nowrap;
}

.transport :global([aria-pressed="true"]) {
  color: var(--primary);
}

/* It moves over if a movie's progress is in its way. */
@media (44rem <= width < 66rem), (width < 66rem) and (orientation: landscape) {
  :global(.stage-only:has(.movie-progress)) .transport {
    left: 16.25rem;
  }
}
