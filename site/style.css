@import "stet/look";

@palette { color: #0f77b8 }

:root {
  --radius: 12px;
  --font-sans: ui-rounded, "Trebuchet MS", system-ui, sans-serif;
  --font-heading: var(--font-sans);
  --ink: #17324d;
  --paper: #fffdf7;
}

main {
  display: flex;
  flex-direction: column;
  min-height: 100dvh;
  color: var(--ink);
  background: #eebb86;

  /* One unit of the picture, as in layout.stet. The pool and the bathers need 720 by 680. */
  --unit: min(100vw / 720, max(100dvh - 25rem, 55dvh) / 680);
  --top-height: 4.25rem;
}

.top {
  padding: 0.5rem 1rem;
  background: var(--paper);
}

h1 {
  font-size: 1.35rem;
  font-weight: 800;
  white-space: nowrap;
}

.poolside { position: relative; }

.stage {
  position: relative;
  height: calc(680 * var(--unit));
}

canvas {
  position: absolute;
  width: 100%;
  height: 100%;
}

#columns {
  position: absolute;
  bottom: 0;
  left: calc(50% - 308 * var(--unit));
  display: flex;
  width: calc(616 * var(--unit));
  height: calc(520 * var(--unit));
}

/* On a wide screen the picture fills the window, and the panels stand on each side of the pool. */
@media (min-width: 46rem) and (min-aspect-ratio: 5 / 4) {
  main { --unit: min((100vw - 2 * clamp(11.5rem, 21vw, 30rem)) / 720, max(100dvh - var(--top-height), 19rem) / 680); }
  .top { height: var(--top-height); }
  .stage { height: max(100dvh - var(--top-height), 19rem); }
}
