.banner {
  position: absolute;
  top: calc(-118 * var(--unit));
  left: 50%;
  display: grid;
  padding: 0.4em 1em;
  border: 0.16em solid var(--paper);
  border-radius: 0.9em;
  color: white;
  background: var(--strong);
  box-shadow: 0 0.2em 0 rgb(23 50 77 / 0.25);
  font-size: calc(24 * var(--unit));
  line-height: 1.15;
  text-align: center;
  white-space: nowrap;
  translate: -50%;
  rotate: -2deg;
}

.banner b { font-size: 1.75em; }

@media (prefers-reduced-motion: no-preference) {
  .banner { animation: surface 0.7s cubic-bezier(0.2, 1.4, 0.5, 1); }
}

@keyframes surface {
  from { opacity: 0; transform: translateY(7em) scale(0.4); }
}

.summary small { text-align: center; }

svg { width: 100%; max-height: 11em; }
line { stroke: #ecdfc8; }
text { fill: var(--ink); font-size: 11px; }
polyline { fill: none; stroke: var(--color); stroke-width: 3.5; stroke-linecap: round; stroke-linejoin: round; }
