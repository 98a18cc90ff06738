@import "stet/look";

@palette { color: #0f77b8 }

:root {
  --radius: 12px;
  --font-sans: ui-rounded, "Trebuchet MS", system-ui, sans-serif;
  --font-heading: var(--font-sans);
  --ink: #17324d;
  --paper: #fffdf7;
}

.coral {
  --color: #ff5d4d;
  --strong: #dc3c30;
  --shade: #a82a26;
  --tint: #ffe9e3;
  --stripes: repeating-conic-gradient(from 30deg, var(--paper) 0 30deg, var(--color) 0 90deg);
}

.plum {
  --color: #8a4fd8;
  --strong: #7a3fca;
  --shade: #48228a;
  --tint: #f0e7fd;
  --stripes: linear-gradient(60deg, var(--color) 22%, #ffe066 0 33%, var(--color) 0 67%, #ffe066 0 78%, var(--color) 0);
}

main {
  display: flex;
  flex-direction: column;
  min-height: 100dvh;
  color: var(--ink);
  background: #eebb86;

  /* One unit of the picture, as in layout.stet. The pool and the bathers need 720 by 680. */
  --unit: min(100vw / 720, max(100dvh - 25rem, 55dvh) / 680);
  --top-height: 4.25rem;
}

.top {
  display: grid;
  grid-template: "title tools" auto "scores scores" auto / 1fr auto;
  align-items: center;
  gap: 0.15rem 0.5rem;
  padding: 0.4rem clamp(0.6rem, 1.5vw, 1.25rem);
  background: var(--paper);
}

.tools { display: flex; grid-area: tools; justify-content: end; gap: 0.25rem; }

@media (max-width: 66rem) {
  .tools span { display: none; }
}

h1 {
  margin: 0;
  font-size: 1.35rem;
  font-weight: 800;
  white-space: nowrap;
}

/* The last word is being held under. */
h1 span {
  display: inline-block;
  padding: 0 0.3em;
  border-radius: 0.15em 0.15em 0.5em 0.5em;
  color: white;
  background: linear-gradient(#1ba3cf, #1068ab);
  transform: translateY(0.2em) rotate(3deg);
}

.panel {
  display: grid;
  align-content: start;
  gap: 0.5em 0.8em;
  width: min(100% - 1.2rem, 36rem);
  margin: 0.6rem auto;
  padding: 0.8em;
  border-radius: 1.1em;
  background: var(--paper);
  box-shadow: 0 3px 0 rgb(150 95 40 / 0.25);
  font-size: clamp(0.85rem, 16 * var(--unit), 1.4rem);
  line-height: 1.35;
}

.panel :is(h2, p) { margin: 0; }
.panel h2 { color: var(--shade); font-size: 1.05em; font-weight: 800; }

.poolside { position: relative; }

.stage {
  position: relative;
  height: calc(680 * var(--unit));
}

canvas {
  position: absolute;
  width: 100%;
  height: 100%;
}

#columns {
  position: absolute;
  bottom: 0;
  left: calc(50% - 308 * var(--unit));
  display: flex;
  width: calc(616 * var(--unit));
  height: calc(520 * var(--unit));
}

/* On a wide screen the picture fills the window, and the panels stand on each side of the pool.
   All that this changes is here, so that what counts as wide is said once. */
@media (min-width: 46rem) and (orientation: landscape) {
  main { --unit: min((100vw - 2 * clamp(11.5rem, 21vw, 30rem)) / 720, max(100dvh - var(--top-height), 19rem) / 680); }
  .top { grid-template: "title scores tools" auto / 1fr auto 1fr; height: var(--top-height); }

  .panel {
    --beside-pool: calc(50% + 360 * var(--unit) + 1em);
    position: absolute;
    top: calc(100% - 380 * var(--unit));
    width: min(50% - 360 * var(--unit) - 2em, 20em);
    max-height: calc(100% - 24 * var(--unit));
    margin: 0;
    overflow-y: auto;

    /* A panel that outgrows the ground, as for a long chain, rises into the sky. */
    translate: 0 min(0px, 368 * var(--unit) - 100%);
  }

  .stage { height: max(100dvh - var(--top-height), 19rem); }
  .picker, .summary { right: var(--beside-pool); }
  .commentary { left: var(--beside-pool); }

  /* Each of these has two classes, to outrank its view's own sheet. */
  .poolside .picker { grid-template: none / 100%; grid-auto-flow: row; }
  .picker .actions { grid-area: auto; grid-template-columns: repeat(3, auto); }
  .picker .pry { grid-column: 1 / -1; margin-bottom: 0.3em; }
  .stage .caption { display: none; }
}

/* Forced colors have their own color for what's disabled, which can't be read if it's faded too. */
@media (forced-colors: active) {
  button:disabled { opacity: 1; }
}
