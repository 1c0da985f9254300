.numbers,
.actions {
  display: grid;
  grid-auto-flow: column;
  grid-auto-columns: minmax(0, 1fr);
  gap: 0.375rem;
}

.numbers button {
  padding: 0.2rem;
  border: 1px solid var(--wall);
  border-radius: var(--radius);
  background: var(--hollow);
}

.numbers button:hover {
  border-color: var(--honey);
}

.numbers svg {
  display: block;
  width: 100%;
  height: auto;
  max-height: 4.5rem;
}

.dimmed svg {
  opacity: 0.55;
  filter: grayscale(1);
}

.actions button {
  flex-direction: column;
  gap: 0.15rem;
  height: auto;
  padding: 0.45rem 0;
  border: 1px solid var(--wall);
  background: var(--soil);
  font-size: min(0.78rem, 3.1vw);
}

.actions button:enabled:hover {
  border-color: var(--honey);
}

.actions button[aria-pressed="true"] {
  background: var(--pencil);
  color: var(--ink);
}

text {
  fill: var(--pencil);
  font-size: 42px;
  text-anchor: middle;
}

@media (max-width: 54rem) {
  .numbers button { padding: 0; }
  .numbers svg { max-height: 2.75rem; }
  .actions button { gap: 0; min-height: 2.5rem; padding: 0; }
}
