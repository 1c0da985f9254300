/* site/still_pad.css has more rules for .page, main and .nest, which keep the pad still. */

.page {
  --board-height: max(24rem, 100dvh - 11rem);
  background: url(./soil.svg), linear-gradient(var(--soil) 6rem, var(--deep-soil));
  color: var(--sand);
  outline: none;
}

header {
  position: relative;
  isolation: isolate;
  display: flex;
  align-items: center;
  gap: 0.5rem;
  height: 6rem;
  padding: 0 max(1.5rem, 50% - 37rem) 1.25rem;
  background: linear-gradient(#2c1d47, #6b2f55 45%, #d8693f 88%);
}

h1 {
  margin: 0 auto 0 0;
  color: #fff1d2;
  font-size: 2rem;
  line-height: 1;
}

header button {
  border: 1px solid #ffffff38;
  border-radius: 2rem;
  background: #1b102699;
  color: #fff1d2;
  white-space: nowrap;
}

header button:hover {
  border-color: var(--honey);
}

main {
  display: grid;
  grid-template-columns: minmax(0, 1fr) 24rem;
  align-items: start;
  gap: 2rem;
  width: 100%;
  max-width: 77rem;
  margin: 0 auto;
  padding: 0.5rem 1.5rem 1rem;
}

.nest {
  display: grid;
  min-height: calc(var(--board-height) + 2rem);
  grid-template-rows: 1fr auto;
}

.reminder p {
  margin: 0.5rem 0 0;
  color: var(--faint);
  text-align: center;
  text-wrap: balance;
}

.reminder b {
  color: var(--honey);
}

.panel {
  display: flex;
  flex-direction: column;
  gap: 0.5rem;
}

@media (max-width: 54rem) {
  .page { --board-height: max(20rem, 58dvh); }
  header { height: 3.25rem; padding: 0 0.75rem 0.5rem; gap: 0.25rem; }
  header button { min-height: 2.25rem; font-size: 0.875rem; }
  h1 { font-size: 1.15rem; }

  main {
    grid-template-columns: minmax(0, 1fr);
    align-content: start;
    gap: 0.25rem;
    max-width: 40rem;
    padding: 0 0.25rem 1rem;
  }

  .nest { display: contents; }
  .panel { gap: 0.25rem; padding: 0 0.5rem; }

  /* An empty status gives back its gap. Hiding it would stop a screen reader from listening. */
  [role="status"]:empty { margin-top: -0.25rem; }

  .reminder { order: 1; padding: 0 0.5rem; font-size: 0.85rem; }
  .reminder.lesson { order: -1; --example-width: 17rem; }
  .reminder p { margin: 0; }
}
