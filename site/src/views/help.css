.wide-sheet {
  width: 52rem;
  max-width: calc(100vw - 1.5rem);
}

.rules {
  display: grid;
  grid-template-columns: repeat(auto-fit, minmax(min(17rem, 100%), 1fr));
  gap: 1.1rem 1.75rem;
  padding: 0;
  font-size: 0.92rem;
  list-style: none;
}

.rules li { margin: 0 }

h3 {
  display: flex;
  gap: 0.4rem;
  align-items: center;
  margin-bottom: 0.2rem;
  color: var(--alarm);
  font-size: 1.1rem;
}

.hints {
  display: grid;
  gap: 0.6rem;
}

.solution > p { outline: none }
.solution > :is(button, section) { margin-top: 0.7rem }

.solution h4 {
  margin: 0.3rem 0 0.15rem;
  font-size: 0.85rem;
}

.solution ol {
  padding-inline-start: 1.4rem;
  list-style: decimal;
}

.solution li {
  margin: 0 0 2px;
  padding: 0.1rem 0.4rem;
  background: var(--paper);
  color: var(--hand-ink);
}

.nothing { color: var(--pencil) }
