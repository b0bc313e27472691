.help {
  width: 36rem;
  font-size: 0.95rem;
  line-height: 1.5;
}

ol {
  display: grid;
  gap: 0.5rem;
  padding-left: 1.3rem;
  font-size: 0.95rem;
}

strong, li::marker { color: var(--brass); }
