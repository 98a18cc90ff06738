.column {
  display: flex;
  flex: 1 1 0;
  flex-direction: column;
  justify-content: end;
  align-items: center;
  gap: calc(7 * var(--unit));
  min-width: 0;
  padding: 0;
  border-radius: calc(14 * var(--unit)) calc(14 * var(--unit)) 0 0;
  color: var(--paper);
  background: none;
  font-weight: 800;
  line-height: 1;
  cursor: pointer;
  outline-offset: -3px;
  touch-action: manipulation;
  -webkit-tap-highlight-color: transparent;
}

.name {
  display: grid;
  place-items: center;
  width: calc(38 * var(--unit));
  height: calc(24 * var(--unit));
  border-radius: 0 0 calc(10 * var(--unit)) calc(10 * var(--unit));
  background: #1479bd;
  font-size: max(15 * var(--unit), 10px);
}

.gauge {
  --tone: #6fe7b7;
  display: grid;
  align-content: start;
  gap: calc(7 * var(--unit));
  width: 86%;
  height: calc(47 * var(--unit));
  color: var(--tone);
  font-size: max(18 * var(--unit), 10px);
  text-align: center;
  white-space: nowrap;
  word-spacing: -0.15em;
}

.gauge.idle { --tone: #839bb3; }
.gauge.tight { --tone: #ffd25e; }
.gauge.over { --tone: #ff8d80; }

.bar {
  height: calc(8 * var(--unit));
  overflow: hidden;
  border-radius: 1rem;
  background: rgb(255 255 255 / 0.14);
}

.bar span {
  display: block;
  height: 100%;
  background: var(--tone);
  transition: width 0.25s;
}
