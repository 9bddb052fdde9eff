.nest {
  display: flex;
  flex-wrap: wrap;
  gap: 0.6rem 2rem;
  align-items: center;
  justify-content: space-between;
  width: min(64rem, 100% - 2rem);
  margin-inline: auto;
  padding: 0.9rem 1.25rem;
  background: var(--kraft);
  box-shadow: var(--lift);
  color: var(--ink);
}

h2 { font-size: 1.25rem }
h3 { font-size: 1rem }

form {
  display: flex;
  flex-direction: row;
  gap: 0.5rem;
  align-items: center;
}

label { white-space: nowrap }

input {
  width: 5rem;
  background: var(--cream);
}

[role="alert"] {
  width: 100%;
  color: var(--alarm);
  font-weight: 700;
}

@media (width >= 36rem) {
  [role="alert"] { text-align: end }
}

.begun {
  display: grid;
  gap: 0.2rem;
  width: 100%;
}

ul {
  display: grid;
  grid-template-columns: repeat(auto-fill, minmax(4.6rem, 1fr));
  gap: 0.4rem;
  max-height: 12rem;
  margin: 0 -4px;
  padding: 4px;
  overflow-y: auto;
  list-style: none;
}

li { margin: 0 }

a {
  display: block;
  padding-block: 0.35rem;
  background: var(--cream);
  color: var(--ink);
  font-size: 0.9rem;
  text-align: center;
}
