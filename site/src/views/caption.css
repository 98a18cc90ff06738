/* It stands in the sky, above every ball, and takes no room, so nothing moves between two taps. */
.caption {
  position: absolute;
  bottom: calc(100% + 16 * var(--unit));
  left: 50%;
  display: none;
  flex-wrap: wrap;
  justify-content: center;
  gap: 0.15em 0.3em;
  width: 16.5em;
  margin: 0;
  padding: 0.25em 0.4em;
  border-radius: 0.6em;
  box-shadow: 0 2px 0 rgb(23 50 77 / 0.25);
  font-size: 0.8rem;
  line-height: 1.2;
  text-align: center;
  translate: -50%;
}

.caption:not(.objection) { background: var(--paper); }
.objection { width: max-content; max-width: calc(100vw - 1rem); }

.caption :global(.swing) { margin: 0; border-radius: 0.4em; }
.caption :global(small) { width: 100%; color: inherit; font-size: 0.95em; }

/* It's for short screens. style.css hides it again on a wide one, where the commentary is in view. */
@media (max-height: 52rem) {
  .caption { display: flex; }
}

/* A phone on its side has little sky, but room beside the pool. */
@media (min-aspect-ratio: 3 / 2) {
  .caption {
    bottom: 0.5rem;
    left: calc(100% + 52 * var(--unit) + 0.4rem);
    width: calc(50vw - 360 * var(--unit) - 1.2rem);
    translate: none;
  }
}
