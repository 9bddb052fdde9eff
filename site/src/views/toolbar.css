.toolbar {
  display: flex;
  gap: 0.5rem;
  align-items: center;
  padding: 0.35rem 1.25rem;
  background: var(--desk-dark);
  color: var(--cream);
}

.toolbar > :is(a, button) { flex: none }

h1 {
  margin-inline: 0.3rem 0.6rem;
  font-size: 1.2rem;
  white-space: nowrap;
}

.goal {
  flex: 1;
  color: var(--gold);
  font-size: 0.88rem;
}

.level {
  margin-inline-end: 0.3rem;
  padding: 0.05rem 0.45rem;
  border-radius: 3px;
  background: var(--gold);
  color: var(--ink);
}

@media (width < 75rem) {
  button span { display: none }
}

@media (width < 46rem) {
  .toolbar {
    flex-wrap: wrap;
    gap: 0.3rem;
    padding-inline: 0.6rem;
  }

  h1 {
    flex: 1;
    margin-inline-end: 0;
    font-size: 1.05rem;
    line-height: 1.05;
    white-space: normal;
  }

  .goal {
    flex-basis: 100%;
    order: 1;
  }
}
