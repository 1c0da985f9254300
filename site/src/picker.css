.levels {
  display: grid;
  grid-template-columns: repeat(auto-fit, minmax(min(18rem, 100%), 1fr));
  gap: 1rem;
  text-align: center;
}

h3 {
  margin: 0;
  color: var(--honey);
  font: 700 1.15rem var(--font-heading);
}

p {
  margin: 0 0 0.5rem;
  color: var(--faint);
}

.comb {
  display: grid;
  place-items: center;
  font-size: min(2.55rem, 11.5vw);
}

.comb button {
  display: grid;
  grid-area: 1 / 1;
  place-content: center;
  width: 0.94em;
  min-width: 0;
  height: 1.08em;
  min-height: 0;
  padding: 0;
  clip-path: polygon(50% 0, 100% 25%, 100% 75%, 50% 100%, 0 75%, 0 25%);
  background: #472b1c;
  font-size: inherit;
}

.comb span {
  font-size: 0.36em;
  font-weight: 700;
}

.comb button.started { background: linear-gradient(#472b1c 76%, var(--honey) 76%); }
.comb button.solved { background: var(--honey); color: var(--ink); }
.comb [aria-current] span { text-decoration: underline 2px; }

/* The cell's shape would clip an outline. */
.comb button:is(:hover, :focus-visible) {
  background: #fff1d2;
  color: var(--ink);
}
