.caption {
  position: absolute;
  inset: auto 0.75rem 4.5rem;
  display: grid;
  justify-items: center;
  pointer-events: none;
}

p {
  padding: 0.45rem 1rem;
  border-radius: 1.1rem;
  background: var(--floating);
  box-shadow: 0 0 0 1px #ffc86180;
  font-size: 0.9375rem;
  text-align: center;
}

/* On a phone, even three lines have to stay under a wedge's numbers. See geometry/labels.stet. */
@media (width < 44rem) {
  .caption {
    bottom: 4.25rem;
  }

  p {
    padding: 0.25rem 0.75rem;
    font-size: 0.8125rem;
    line-height: 1.25;
  }
}
