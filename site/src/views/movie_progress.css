/* It takes its room from the controls, so that the stage is neither covered nor resized. */
.movie-progress {
  grid-area: progress;
  display: flex;
  align-items: center;
  gap: 0.75rem;
  padding: 0.5rem 1.25rem;
  background: var(--card);
  font-size: 0.8125rem;
  font-variant-numeric: tabular-nums;
  white-space: nowrap;
}

.movie-progress > div {
  flex: 1;
  display: grid;
  gap: 0.15rem;
  min-width: 0;
}

progress {
  width: 100%;
}

/* With the controls hidden, it's in a bottom corner, since a wedge's mirrors run to the top. */
:global(.stage-only) .movie-progress {
  grid-area: auto;
  position: absolute;
  inset: auto auto 0.75rem 0.75rem;
  width: 15rem;
  padding: 0.25rem 0.25rem 0.25rem 1rem;
  border-radius: 2rem;
  background: var(--floating);
  box-shadow: 0 0 0 1px #ffffff14;
}

:global(.stage-only) button {
  border-radius: 2rem;
}

/* A phone has no room beside the playback bar, so it goes above the caption. */
@media (width < 44rem) and (orientation: portrait) {
  :global(.stage-only) .movie-progress {
    bottom: 7.75rem;
  }
}
