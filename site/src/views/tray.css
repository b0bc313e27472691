.tray { width: 46rem; }

.offer {
  display: flex;
  flex-wrap: wrap;
  align-items: center;
  gap: 0.6rem;
  padding: 0.9rem 1rem;
  border: 1px solid var(--hairline);
  border-radius: 0.6rem;
  background: var(--velvet);
}

.offer > div { flex: 1 1 14rem; }
.offer h3 { margin: 0; font: 500 1.15rem var(--font-heading); }
.offer p { margin: 0.15rem 0 0; color: var(--muted-foreground); }
.offer .best { color: var(--brass); }

.lot-box {
  display: flex;
  flex-wrap: wrap;
  align-items: center;
  gap: 0.4rem 1rem;
}

.lot-box label { display: flex; align-items: center; gap: 0.6rem; white-space: nowrap; }
.lot-box input { width: 7.5rem; }
.lot-box > div { flex: 1 1 14rem; }
.lot-box p { margin: 0; }
.refusal { color: #ffb52e; }

.stones {
  display: grid;
  grid-template-columns: repeat(auto-fill, minmax(8.5rem, 1fr));
  gap: 0.6rem;
}

.stone {
  display: grid;
  justify-items: center;
  gap: 0.15rem;
  padding: 0.9rem 0.25rem;
  border: 1px solid var(--hairline);
  border-radius: 0.6rem;
  background: var(--velvet);
  cursor: pointer;
}

.stone:hover { background: #111a3c; }
.stone[aria-current="true"] { border-color: var(--brass); }
.stone strong { font: 500 1.15rem var(--font-heading); }

.thumbnail {
  width: 4.5rem;
  height: 4.5rem;
  margin-bottom: 0.3rem;
  fill: #1a41c4;
  stroke: #9dc0ff;
  stroke-width: 3;
  filter: drop-shadow(0 0 0.6rem #2456ff90);
}

.table { fill: #3f77ff; stroke-width: 1.5; }

.stars { display: flex; gap: 0.15rem; color: #6b7290; }
.earned :global(svg) { color: var(--brass); fill: var(--brass); }
