.hint {
  display: flex;
  align-items: center;
  gap: 0.75rem;
  padding: 0.7rem 0.9rem;
  border: 1px solid var(--honey);
  border-radius: var(--radius);
  background: #42290f;
}

p {
  flex: 1;
  margin: 0;
}

@media (max-width: 54rem) {
  .hint { padding: 0.3rem 0.6rem; font-size: 0.85rem; }
  button { min-height: 2.25rem; font-size: inherit; }
}
