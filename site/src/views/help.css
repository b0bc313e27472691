.help {
  width: 36rem;
  font-size: 0.95rem;
  line-height: 1.5;
}

h3 { font: 500 1.25rem var(--font-heading); }

ol, ul {
  display: grid;
  gap: 0.5rem;
  padding-left: 1.3rem;
  font-size: 0.95rem;
}

strong, li::marker { color: var(--brass); }
