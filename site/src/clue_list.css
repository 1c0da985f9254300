section {
  overflow: hidden;
  border: 1px solid var(--wall);
  border-radius: var(--radius);
  background: #1d110b;
}

h2 {
  margin: 0;
}

h2 button {
  display: flex;
  align-items: center;
  justify-content: space-between;
  width: 100%;
  padding: 0.6rem 0.9rem;
  font: 700 1.15rem var(--font-heading);
  outline-offset: -2px;
}

ul {
  display: grid;
  margin: 0;
  padding: 0;
}

.clue-row {
  display: grid;
  grid-template-columns: 3.4rem 1fr;
  align-items: center;
  gap: 0.5rem;
  margin: 0;
  padding: 0.45rem 0.6rem;
  border-top: 1px solid var(--soil);
}

.traced {
  background: #42290f;
}

.trace svg {
  display: block;
  width: 100%;
  height: auto;
}

.combinations {
  display: flex;
  flex-wrap: wrap;
  gap: 0.3rem;
}

.combination {
  position: relative;
  display: flex;
  gap: 2px;
  padding: 0.25rem;
  border: 1px solid var(--wall);
  border-radius: 1rem;
  background: var(--soil);
}

.combination span {
  width: 1.35rem;
  border-radius: 50%;
  background: #ffd875;
  color: var(--ink);
  font-weight: 700;
  line-height: 1.35rem;
  text-align: center;
}

.combination .full { background: #f58a1f; }
.combination:hover { border-color: var(--honey); }
.combination[aria-pressed="true"] span { opacity: 0.35; }

.combination[aria-pressed="true"]::after {
  content: "";
  position: absolute;
  inset: calc(50% - 1px) 0 auto;
  border-top: 2px solid var(--pencil);
  rotate: -8deg;
}

p {
  margin: 0.15rem 0 0;
  color: var(--faint);
  font-size: 0.82rem;
}

.trouble {
  color: var(--alarm);
}

.uncounted {
  color: var(--honey);
}

.tip {
  margin: 0;
  padding: 0.6rem 0.9rem;
  border-top: 1px solid var(--soil);
}

/* On a phone only the top of the list shows under the nest. */
@media (max-width: 54rem) {
  .traced { order: -1; }
  h2 button { padding: 0.25rem 0.6rem; font-size: 1rem; }
  .clue-row { grid-template-columns: 2.75rem 1fr; gap: 0.25rem; padding: 0.3rem 0.4rem; }
  .combination { padding-block: 0.15rem; }
  p { font-size: 0.75rem; line-height: 1.25; }
}
