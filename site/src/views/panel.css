.panel {
  display: flex;
  flex-direction: column;
  gap: 1rem;
  padding-block: clamp(1rem, 5vh, 3rem) 1.5rem;
}

hgroup {
  display: flex;
  align-items: baseline;
  gap: 0.75rem;
}

h2 {
  margin: 0;
  font: 500 2rem / 1.1 var(--font-heading);
}

.flaw-count {
  margin: 0 0 0 auto;
  color: var(--brass);
  font-size: 1rem;
  font-weight: 600;
}

@media (max-aspect-ratio: 1) or (max-width: 40rem) {
  .panel { padding: 0.25rem 1rem 1.5rem; }
  h2 { font-size: 1.5rem; }
}
