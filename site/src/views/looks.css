.looks {
  display: grid;
  gap: 0.6rem;
}

.looks:empty { display: none; }

.caption {
  display: flex;
  align-items: center;
  gap: 0.6rem;
  min-height: 2rem;
  font-size: 0.875rem;
}

.tally {
  margin-right: auto;
  color: var(--muted-foreground);
}

.eyepiece {
  position: relative;
  height: 2.6rem;
  border-radius: 0.4rem;
  background: #04061280;
}

.band {
  position: absolute;
  inset-block: 0;
  background: linear-gradient(100deg, #2c5df0, #142f9e);
  box-shadow: inset 0 0 0 1px rgb(170 205 255 / 0.4);
}

.speck {
  position: absolute;
  width: 1.25rem;
  height: 1.25rem;
  min-height: 0;
  padding: 0;
  translate: -50% -50%;
  border-radius: 50%;
  color: inherit;
  cursor: pointer;
}

.speck::after {
  content: "";
  position: absolute;
  inset: 0.28rem;
  border: 2px solid;
  border-radius: 50%;
  background: #05081a;
  transition: scale 0.15s;
}

.speck[aria-pressed="true"]::after { box-shadow: 0 0 0.5rem 1px; }

.speck.singled-out::after { scale: 1.45; }

.speck.explained::after { background: currentcolor; }

.missing {
  position: absolute;
  top: 50%;
  translate: -50% -50%;
  color: #ff5a5f;
  font-size: 1.4rem;
  font-weight: 700;
  text-shadow: 0 0 3px black;
  pointer-events: none;
}

.missing sub { position: absolute; top: 55%; font-size: 0.7rem; line-height: 1; }
