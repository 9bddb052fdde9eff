.dossier {
  width: 46rem;
  max-width: calc(100vw - 1.5rem);
}

p { color: var(--pencil) }

.subjects {
  display: grid;
  grid-template-columns: repeat(auto-fit, minmax(12rem, 1fr));
  gap: 1rem;
}

h3 {
  margin-bottom: 0.3rem;
  border-bottom: 1px solid var(--kraft);
  font-size: 1.05rem;
}

ul {
  padding: 0;
  font-size: 0.9rem;
  list-style: none;
}
