/* On a narrow phone, its words take two lines. */
.last-drawing {
  flex-shrink: 1;
  padding: 0 0.625rem;
  font-size: 0.8125rem;
  line-height: 1.1;
  white-space: normal;
}
