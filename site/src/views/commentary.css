h2 { display: flex; flex-wrap: wrap; justify-content: space-between; align-items: baseline; }
h2 :global(small) { color: var(--ink); font-size: 0.78em; font-weight: 400; }

.swings { display: flex; flex-wrap: wrap; gap: 0.3em; }
.swings :global(.swing) { padding: 0.3em 0.4em; border-radius: 0.6em; font-size: 0.92em; }

.push, .rough, .holds, li { font-size: 0.9em; }
.rough { padding-left: 0.5em; border-left: 0.3em solid #ff9ad5; font-weight: 700; }
.holds { color: #0b7250; font-weight: 700; }
.commentary :global(.objection) { padding: 0.5em 0.7em; border-radius: 0.6em; }

ol, ul { display: grid; gap: 0.45em; margin: 0; padding: 0 0 0 1.1em; }
li { margin: 0; }
ol { padding: 0; list-style: none; }
ol li { position: relative; padding-left: 2em; }
ol b { display: block; }

/* These match the numbered stars over the pool. */
ol li::before {
  content: counter(list-item);
  position: absolute;
  left: 0;
  width: 1.5em;
  border-radius: 50%;
  background: #ffd25e;
  font-weight: 800;
  line-height: 1.5;
  text-align: center;
}
