.panel {
  display: flex;
  flex-direction: column;
  gap: 1rem;
  padding-block: clamp(1rem, 5vh, 3rem) 1.5rem;
}

hgroup {
  display: flex;
  align-items: baseline;
  gap: 0.75rem;
}

h2 {
  margin: 0;
  font: 500 2rem / 1.1 var(--font-heading);
}

.lot { margin: 0; }

.flaw-count {
  margin: 0 0 0 auto;
  color: var(--brass);
  font-size: 1rem;
  font-weight: 600;
}

.counts, .purse {
  display: grid;
  grid-template-columns: repeat(3, 1fr);
  margin: 0;
  padding-block: 0.6rem;
  border-block: 1px solid var(--hairline);
}

:is(.counts, .purse) div {
  display: flex;
  flex-direction: column;
}

:is(.counts, .purse) dt {
  color: var(--muted-foreground);
  font-size: 0.7rem;
  letter-spacing: 0.08em;
  text-transform: uppercase;
}

:is(.counts, .purse) dd {
  margin: 0;
  font-size: 1.35rem;
  font-variant-numeric: tabular-nums;
}

dd small { font-size: 0.85rem; }

.panel:has(.purse) :is(.counts, .purse) { grid-template-columns: 1.25fr 0.95fr 1fr; }
.purse { margin-bottom: -1rem; border-bottom: none; }
.purse div dd { color: var(--brass); font-size: 1.15rem; }

/* This keeps room for three lines, so that what's below it stays still as the advice changes. */
.advice {
  min-height: 3lh;
  margin: 0;
  font-size: 1rem;
  line-height: 1.45;
}

/* Three buttons fit a small phone only if each takes the room that it needs. */
.choices:has(> :nth-child(3)) > button {
  flex: auto;
  padding-inline: 0.4rem;
}

.shortfall {
  margin: 0;
  color: #ffb52e;
}

.review, .findings {
  margin: 0;
  color: var(--muted-foreground);
}

/* Beside the stone there's no room for both, so a statement goes above the last certificate. */
@media not ((max-aspect-ratio: 1) or (max-width: 40rem)) {
  .panel:has(:global(.statement)) > :global(:is(.certificate, .review)) { order: 1; }
  .panel:has(:global(.statement)) > .purse { margin-bottom: -0.5rem; }
}

@media (max-aspect-ratio: 1) or (max-width: 40rem) {
  .panel { padding: 0.25rem 1rem 1.5rem; }
  h2 { font-size: 1.5rem; }
}
