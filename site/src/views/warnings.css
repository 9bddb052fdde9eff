.warnings {
  display: grid;
  gap: 2px;
  width: 100%;
}

.warnings:not(:has([role])) { display: none }

[role="alert"] {
  display: flex;
  gap: 0.75rem;
  align-items: center;
  justify-content: center;
  padding: 0.25rem 0.75rem;
  background: var(--gold);
  color: var(--ink);
  font-size: 0.85rem;
  line-height: 1.3;
}

/* A notice may name hundreds of lost numbers. */
p {
  max-height: 20dvh;
  overflow-y: auto;
}

button {
  flex: none;
  min-height: 1.6rem;
  padding: 0 0.6rem;
  border-color: transparent;
  background: var(--cream);
  color: inherit;
  font-size: inherit;
}
