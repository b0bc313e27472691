.statement {
  display: grid;
  grid-template-columns: minmax(0, 1fr);
  gap: 0.5rem;
}

h3 { margin: 0; font: 500 1.3rem var(--font-heading); }

.statement :global(:is(div, table, tr, th, td)) { background: none; }

/* All five columns have to fit a small phone. */
.statement :global(:is(th, td)) {
  height: auto;
  padding: 0.3rem 0.2rem;
  font-size: clamp(0.7rem, 3.5vw, 0.85rem);
}

.statement :global(th) { white-space: normal; }

p {
  display: flex;
  align-items: baseline;
  justify-content: space-between;
  margin: 0;
}

strong { color: var(--brass); font: 600 1.5rem var(--font-heading); }
