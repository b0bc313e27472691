.looks {
  display: grid;
  gap: 0.6rem;
}

.looks:empty { display: none; }

.caption {
  display: flex;
  align-items: center;
  gap: 0.6rem;
  min-height: 2rem;
  font-size: 0.875rem;
}

.tally {
  margin-right: auto;
  color: var(--muted-foreground);
}

.eyepiece {
  --row-height: 0.728rem;
  position: relative;
  isolation: isolate;
  height: calc(2.6rem + (var(--rows) - 3) * var(--row-height));
  border-radius: 0.4rem;
  background: #04061280;
}

.band {
  position: absolute;
  inset-block: 0;
  background: linear-gradient(100deg, #2c5df0, #142f9e);
  box-shadow: inset 0 0 0 1px rgb(170 205 255 / 0.4);
}

/* Buttons overlap, so each has a target the size of its dot, above all of them. A translate would
   trap that in its own button's layer, so a margin centers the button. */
.speck {
  position: absolute;
  top: calc(0.572rem + var(--row) * var(--row-height));
  width: 1.25rem;
  height: 1.25rem;
  min-height: 0;
  margin: -0.625rem;
  padding: 0;
  border-radius: 50%;
  color: inherit;
  cursor: pointer;
}

.speck::before, .speck::after {
  content: "";
  position: absolute;
  inset: 0.28rem;
  border-radius: 50%;
}

.speck::before { z-index: 1; }

.speck::after {
  border: 2px solid;
  background: #05081a;
  transition: scale 0.15s;
}

.speck[aria-pressed="true"]::after { box-shadow: 0 0 0.5rem 1px; }

.speck.singled-out::after { scale: 1.45; }

.speck.explained::after { background: currentcolor; }

.missing {
  position: absolute;
  top: 50%;
  translate: -50% -50%;
  color: #ff5a5f;
  font-size: 1.4rem;
  font-weight: 700;
  text-shadow: 0 0 3px black;
  pointer-events: none;
}

.missing sub { position: absolute; top: 55%; font-size: 0.7rem; line-height: 1; }
