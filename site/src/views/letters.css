.pile {
  display: grid;
  gap: 1.1rem;
  align-content: start;
}

.letter {
  display: grid;
  gap: 3px;
  padding: 0.8rem 0.7rem 0.7rem;
  background: var(--paper);
  color: var(--hand-ink);
  box-shadow: var(--lift);
  rotate: -0.4deg;
  animation: arrive 0.5s ease-out;
}

.letter:nth-last-child(even) { rotate: 0.5deg }

h3 {
  display: flex;
  flex-wrap: wrap;
  gap: 0 0.6rem;
  justify-content: space-between;
  margin: 0 0.5rem 0.3rem;
  padding-bottom: 0.4rem;
  border-bottom: 1px solid var(--marker);
  font: 400 0.78rem var(--font-sans);
  letter-spacing: 0;
}

time { font-weight: 700 }

.hand { font: var(--hand) }

p.hand {
  padding: 0 0.5rem;
  opacity: 0.75;
}

.signature { text-align: end }

.line {
  position: relative;
  display: flex;
  gap: 0.4rem;
  align-items: center;
  justify-content: space-between;
  width: 100%;
  padding: 0.3rem 0.45rem;
  border: 1px dashed color-mix(in srgb, var(--hand-ink) 28%, transparent);
  border-radius: 0;
  background: none;
  color: inherit;
  text-align: start;
  cursor: pointer;
}

.line:hover, .line:focus-visible {
  border-color: var(--hand-ink);
  background: rgb(255 255 255 / 0.65);
}

.scissors {
  flex: none;
  opacity: 0.35;
  transition: 0.15s;
}

.line:hover .scissors, .line:focus-visible .scissors {
  opacity: 1;
  rotate: -25deg;
  scale: 1.25;
}

/* The words stay in a fresh hole, unseen, so that it's the size of what was cut out. */
.line.hole {
  padding-inline-end: calc(0.85rem + 1.15em);
  border-color: transparent;
  background: var(--desk);
  box-shadow: inset 0 2px 5px rgb(0 0 0 / 0.55);
  opacity: 1;
}

.hole .words { visibility: hidden }

.hole small {
  position: absolute;
  inset: 0;
  display: grid;
  place-content: center;
  color: #b4cdc6;
  font: 0.75rem var(--font-sans);
}

/* Once it's sent, the words show faintly on the desk beneath, with the day under them. */
.line.sent {
  display: grid;
  gap: 0;
  justify-content: stretch;
  padding-inline-end: 0.45rem;
  color: #9db8b1;
  --marker: transparent;
}

.sent .words { visibility: visible }

.sent small {
  position: static;
  justify-content: end;
}

@keyframes arrive {
  from { translate: 0 -1.5rem; opacity: 0 }
}
