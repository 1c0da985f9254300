.titled {
  width: min(44rem, 100vw);
  max-width: none;
}

header {
  display: flex;
  align-items: start;
  justify-content: space-between;
}

h2 {
  font: 700 1.6rem var(--font-heading);
}
