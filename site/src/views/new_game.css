fieldset {
  display: grid;
  grid-template-columns: 1fr 1fr;
  gap: 0.5rem;
  padding: 0;
  border: 0;
}

.option {
  display: flex;
  align-items: start;
  gap: 0.5rem;
  width: auto;
  margin: 0;
  padding: 0.6rem;
  border: 2px solid #ecdfc8;
  border-radius: 0.8rem;
  cursor: pointer;
}

.option:has(:checked) { border-color: var(--strong); background: var(--tint); }
.option small { display: block; }
