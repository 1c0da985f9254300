.finish {
  padding: 1.1rem;
  border: 1px solid var(--honey);
  border-radius: var(--radius);
  background: radial-gradient(at 50% 0, #6b4110, #2c1a0c 80%);
  text-align: center;
}

h2 {
  margin: 0;
  color: var(--honey);
  font: 700 1.7rem var(--font-heading);
}

p {
  margin: 0.4rem 0 0.8rem;
  text-wrap: balance;
}
