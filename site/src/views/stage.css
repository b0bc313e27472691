/* The stage is the size of the canvas, which is 300 units across. The stone and its specks stay
   inside a dial that's 224 across, and a loupe needs a berth outside that, with room to swell. If
   the canvas's own rim is too narrow, the stage shrinks and the loupes stand in its margin. */
.stage {
  --least-loupe: 2.6rem;
  --berth: calc(1.15 * var(--least-loupe));
  --square: min(100%, var(--room));
  --side: min(var(--square), (var(--square) - 2 * var(--berth)) * 300 / 224);
  position: relative;
  place-self: start center;
  width: var(--side);
  margin-block: calc((var(--square) - var(--side)) / 2);
  aspect-ratio: 1;
  user-select: none;
}

/* The stone stays in sight if the panel beside it has to scroll. */
@media not ((max-aspect-ratio: 1) or (max-width: 40rem)) {
  .stage { position: sticky; top: calc(var(--berth) / 2); }
}

canvas {
  display: block;
  width: 100%;
  height: 100%;
  touch-action: none;
  border-radius: 1rem;
  outline-offset: -0.4rem;
  scroll-margin-top: calc(var(--berth) / 2);
  cursor: crosshair;
}

canvas.over-speck { cursor: pointer; }
canvas.can-grab { cursor: grab; }
canvas.finished { cursor: auto; touch-action: auto; }

.tag {
  position: absolute;
  translate: -50% 0;
  padding-inline: 0.25em;
  border-radius: 0.3em;
  background: rgb(5 8 26 / 0.6);
  font-size: 0.72rem;
  font-weight: 700;
  line-height: 1.25;
  white-space: nowrap;
  pointer-events: none;
}

/* A loupe stands 131 units out, or farther if that's what it takes to keep its box off the dial. */
.loupe {
  --orbit: max(100% * 131 / 300, 100% * 112 / 300 + var(--slant) * var(--berth) / 2);
  position: absolute;
  left: calc(50% + var(--x) * var(--orbit));
  top: calc(50% + var(--y) * var(--orbit));
  display: grid;
  place-content: center;
  justify-items: center;
  gap: 0;
  width: max(var(--least-loupe), 7.5%);
  aspect-ratio: 1;
  padding: 0;
  translate: -50% -50%;
  border: 2px solid;
  border-radius: 50%;
  background: radial-gradient(circle at 32% 28%, rgb(255 255 255 / 0.24), #0b1230 62%);
  box-shadow: 0 0 1.2rem -0.3rem;
  font-size: 0.85rem;
  font-weight: 700;
  line-height: 1.1;
  cursor: pointer;
  transition: scale 0.15s, opacity 0.3s;
}

.fee { color: white; font-size: 0.65rem; font-weight: 500; }

.loupe:hover { scale: 1.1; }

.loupe[aria-pressed="true"] {
  background: currentcolor;
  box-shadow: none;
}

.loupe[aria-pressed="true"] span { color: var(--velvet); }

@media (prefers-reduced-motion: no-preference) {
  .loupe.inviting::after {
    content: "";
    position: absolute;
    inset: -2px;
    border: 2px solid;
    border-radius: 50%;
    animation: invite 2s ease-out infinite;
    pointer-events: none;
  }
}

@keyframes invite {
  to { transform: scale(1.15); opacity: 0; }
}
