.pencil-tools {
  display: flex;
  flex-wrap: wrap;
  align-items: center;
  gap: 0.375rem;
  font-size: min(0.85rem, 3.4vw);
}

button {
  flex: 1;
  padding: 0 0.5rem;
  border: 1px solid var(--wall);
  background: var(--soil);
  color: var(--pencil);
  font-size: inherit;
  white-space: nowrap;
}

button:hover {
  border-color: var(--honey);
}

label {
  align-content: center;
  align-items: center;
  gap: 0.4rem;
  padding-left: 0.25rem;
  font-size: inherit;
  white-space: nowrap;
}

.refusal {
  margin: 0;
  padding: 0.5rem 0.9rem;
  border: 1px solid var(--pencil);
  border-radius: var(--radius);
  background: #42290f;
}

.trouble {
  border-color: var(--alarm);
}

@media (max-width: 54rem) {
  button,
  label { min-height: 2.25rem; }

  .refusal { padding: 0.3rem 0.6rem; font-size: 0.85rem; }
}
