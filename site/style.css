@import "stet/look";

@palette { color: #d9bb76; gray: cool }

:root {
  --font-heading: "Iowan Old Style", "Palatino Linotype", Palatino, Georgia, serif;
  --velvet: #070a18;
  --brass: #d9bb76;
  --hairline: rgb(170 190 255 / 0.14);
  background: var(--velvet);
}

body { background: none; }

.workshop {
  --header-height: 3.75rem;
  min-height: 100dvh;
  background: radial-gradient(70rem 50rem at 38% 50%, #111a3c, var(--velvet) 75%);
}

.workshop > header {
  display: flex;
  align-items: center;
  gap: 0.5rem;
  height: var(--header-height);
  padding-inline: 1.5rem;
  border-bottom: 1px solid var(--hairline);
}

h1 {
  margin: 0 auto 0 0;
  color: var(--brass);
  font-size: 1.35rem;
  font-style: italic;
  font-weight: 500;
}

.star-count { color: var(--brass); }

dialog {
  border: 1px solid var(--hairline);
  background: #0e1430;
}

dialog h2 { font: 500 1.6rem var(--font-heading); }

/* In a narrow window the panel gives up some of its width, so that the stone isn't tiny. */
main {
  --room: calc(100dvh - var(--header-height));
  display: grid;
  grid-template-columns: minmax(min(17.5rem, var(--room)), var(--room)) minmax(18rem, 24rem);
  justify-content: center;
  gap: clamp(1rem, 3vw, 3.5rem);
  padding-inline: 1.5rem;
  overflow-x: clip;
}

.choices {
  display: flex;
  gap: 0.6rem;
}

.choices > button {
  flex: 1;
  min-height: 2.75rem;
}

.choices > button:not(.primary) {
  border: 1px solid var(--hairline);
  background: rgb(120 150 255 / 0.1);
}

.choices > button:not(.primary):hover { background: rgb(120 150 255 / 0.2); }

/* On a phone the panel goes below the stone. */
@media (max-aspect-ratio: 1) or (max-width: 40rem) {
  .workshop { --header-height: 3rem; }
  .workshop > header { gap: 0; padding-inline: 1rem 0.5rem; }
  h1 { font-size: 1.05rem; }

  main {
    grid-template-columns: minmax(0, 40rem);
    gap: 0;
    padding-inline: 0;
  }
}
