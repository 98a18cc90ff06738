/* This is its layout below the pool. style.css has the one for a wide screen. */
.picker {
  grid-template: auto auto auto / 1fr 1fr;
  grid-auto-flow: column;
}

.choices, .actions { display: grid; grid-template-columns: repeat(3, minmax(0, 1fr)); gap: 0.3em; }

.actions { grid-area: 3 / 1 / auto / -1; grid-template-columns: 7.6em repeat(3, auto); }
.actions button { height: auto; padding-inline: 0; font-size: 0.92em; font-weight: 700; }
.actions .primary { border-color: var(--strong); background: var(--strong); }

.choice {
  display: grid;
  grid-template: 2.9em auto / 100%;
  place-items: center;
  gap: 0;
  padding: 0.3em 0;
  border: 2px solid #ecdfc8;
  border-radius: 0.8em;
  font-size: 1em;
  white-space: nowrap;
  cursor: pointer;
}

.choice small { color: inherit; font-size: 0.85em; }
.choice:enabled:hover { border-color: var(--color); }
.choice:enabled[aria-pressed="true"] { border-color: var(--strong); background: var(--tint); }
.choice:disabled { opacity: 0.45; cursor: default; }

.ball {
  display: grid;
  place-items: center;
  aspect-ratio: 1;
  border: 2px solid var(--shade);
  border-radius: 50%;
  background: radial-gradient(circle, var(--paper) 0.58em, transparent 0.62em), var(--stripes);
  font-weight: 800;
  line-height: 1;
}

.lift-1 { width: 2em; }
.lift-2 { width: 2.35em; }
.lift-3 { width: 2.7em; }

.hand { display: flex; align-items: center; color: var(--shade); font-size: 1.15em; font-weight: 800; }
.hand :global(svg) { width: 1.35em; height: 1.35em; }

.pry {
  display: flex;
  flex-wrap: wrap;
  place-content: center;
  align-items: center;
  gap: 0 0.35em;
  padding-block: 0.1em;
  border: 2px solid #ecdfc8;
  border-radius: 0.8em;
  line-height: 1.1;
  white-space: nowrap;
  cursor: pointer;
}

.actions .pry { min-height: 2.7em; }
.pry small { color: inherit; font-size: 0.8em; font-weight: 400; }
.pry:enabled:hover { border-color: var(--color); }
.pry[aria-checked="true"] { border-color: var(--strong); background: var(--tint); }

/* The reason has to stay easy to read. */
.pry:disabled { color: inherit; opacity: 1; cursor: default; }
.pry:disabled :not(small) { opacity: 0.45; }

.track { width: 2em; padding: 0.15em; border-radius: 1em; background: #839bb3; }
.track::before { content: ""; display: block; width: 0.85em; height: 0.85em; border-radius: 50%; background: white; }
[aria-checked="true"] .track { background: var(--strong); }
[aria-checked="true"] .track::before { margin-left: auto; }

/* A phone on its side has no room for the headings. */
@media (min-width: 46rem) and (max-height: 32rem) {
  .picker { gap: 0.3em; padding: 0.5em; font-size: 0.75rem; }
  h2 { display: none; }
  .choice { padding: 0; }
}

/* Forced colors drop backgrounds, and with them the switch. Whatever opts out of that has to take
   both its background and its words' color from the theme. */
@media (forced-colors: active) {
  .choice:enabled[aria-pressed="true"], .pry[aria-checked="true"] {
    forced-color-adjust: none;
    border-color: Highlight;
    color: HighlightText;
    background: Highlight;
  }

  .hand { color: inherit; }
  .ball { color: var(--ink); }
  .choice:disabled, .pry:disabled :not(small) { opacity: 1; }

  .pry .track { border: 1px solid; background: none; }
  .track::before { box-sizing: border-box; border: 0.425em solid; background: none; }
}
