.certificate {
  padding: 1.3rem 1.6rem;
  border-radius: 0.25rem;
  outline: 1px solid #b39a5c;
  outline-offset: -0.5rem;
  background: linear-gradient(160deg, #fbf5e4, #eee1c0);
  color: #1c2140;
  text-align: center;
}

/* It arrives as the pieces part. */
@media (prefers-reduced-motion: no-preference) {
  .certificate { animation: arrive 0.6s 0.8s backwards; }
}

@keyframes arrive {
  from { opacity: 0; translate: 0 0.75rem; }
}

p, h3, dl, dd { margin: 0; }

.heading {
  color: #73591c;
  font-size: 0.7rem;
  letter-spacing: 0.16em;
  text-transform: uppercase;
}

h3 { outline: none; font: italic 500 1.4rem / 1.5 var(--font-heading); }

.price {
  color: #16309a;
  font: 600 2.3rem / 1.1 var(--font-heading);
}

dl {
  display: block;
  margin-block: 0.7rem;
}

dl div {
  display: flex;
  align-items: baseline;
  justify-content: space-between;
  padding-block: 0.2rem;
  border-bottom: 1px dotted #b39a5c;
}

dt { color: #555670; }
dd { font-weight: 600; }

.gain { color: #17603a; font: 600 1.3rem var(--font-heading); }
.gain.loss { color: #a31f26; }

ul {
  margin: 0;
  padding: 0;
  list-style: none;
}

li {
  display: flex;
  align-items: center;
  gap: 0.5rem;
  margin: 0;
  padding-block: 0.15rem;
  color: #64647a;
  text-align: left;
}

li span { display: flex; font-size: 1.1rem; }
li.earned { color: inherit; }
li.earned :global(svg) { color: #a67a12; fill: #e9b730; }
