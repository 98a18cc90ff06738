.rules { width: min(38rem, 100vw - 2rem); }

h2 { outline: none; }
h3 { margin: 0.9rem 0 0; color: var(--primary-text); font-weight: 800; }
p, ul { margin: 0.25rem 0 0; }
ul { padding-left: 1.1rem; }

.tip { margin-block: 0.9rem; padding: 0.6rem 0.8rem; border-radius: 0.7rem; background: #fff0c2; }

button { width: 100%; margin-top: 0.9rem; }
