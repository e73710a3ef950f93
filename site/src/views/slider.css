.slider {
  display: grid;
  grid-template-columns: 2.7rem 1fr 4.3rem;
  align-items: center;
  gap: 0.4rem;
  font-size: 0.8125rem;
  color: var(--muted-foreground);
}

.reading {
  color: var(--foreground);
  font-variant-numeric: tabular-nums;
  text-align: end;
  white-space: nowrap;
}
