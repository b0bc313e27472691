.forecast {
  display: grid;
  grid-template-columns: 1fr auto;
  align-items: baseline;
  gap: 0.4rem 0.5rem;
  margin: 0;
  padding: 0.7rem 0.9rem;
  border: 1px solid var(--hairline);
  border-radius: 0.5rem;
}

.forecast span { color: var(--muted-foreground); }

.forecast :is(strong, b) {
  text-align: right;
  font-size: 1.1rem;
  font-variant-numeric: tabular-nums;
}

.caption {
  display: flex;
  justify-content: space-between;
}

.figure {
  color: var(--brass);
  font-variant-numeric: tabular-nums;
  font-weight: 600;
}

/* Each has a row, so that the sliders stay still as the figures change. */
.forecast :is(small, b) { grid-column: 1 / -1; }

.choices > button { padding-inline: 0.4rem; }
