.topics {
  display: grid;
  grid-template-columns: repeat(auto-fit, minmax(min(17rem, 100%), 1fr));
  gap: 1rem 2rem;
}

h3 {
  margin: 0.5rem 0 0.25rem;
  color: var(--honey);
  font: 700 1.15rem var(--font-heading);
}

p {
  margin: 0 0 0.6rem;
}
