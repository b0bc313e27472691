.forecast {
  display: flex;
  align-items: baseline;
  justify-content: space-between;
  margin: 0;
  padding: 0.7rem 0.9rem;
  border: 1px solid var(--hairline);
  border-radius: 0.5rem;
}

.forecast span { color: var(--muted-foreground); }

.forecast strong {
  font-size: 1.1rem;
  font-variant-numeric: tabular-nums;
}

.caption {
  display: flex;
  justify-content: space-between;
}

.figure {
  color: var(--brass);
  font-variant-numeric: tabular-nums;
  font-weight: 600;
}
