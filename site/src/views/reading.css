.night {
  width: 52rem;
  max-width: calc(100vw - 1.5rem);
  border: 0;
  background: radial-gradient(circle at 50% 0, #3a4675, #17213f 70%);
}

/* High contrast drops the gradient, and the desk would show through. */
@media (forced-colors: active) {
  .night {
    border: 1px solid;
    background: Canvas;
  }
}

.night::backdrop {
  background: rgb(10 14 32 / 0.85);
  backdrop-filter: blur(5px);
}

h2 {
  color: var(--cream);
  text-align: center;
}

.readers {
  display: grid;
  grid-template-columns: repeat(auto-fit, minmax(16rem, 1fr));
  gap: 1.25rem;
}

header {
  display: flex;
  gap: 0.8rem;
  align-items: center;
  margin-bottom: 0.7rem;
  color: var(--cream);
}

.face {
  flex: none;
  width: 6rem;
  overflow: hidden;
  border-radius: 50%;
  background: var(--gold);
}

@media (width < 40rem) {
  .face { width: 3.8rem }
}

h3 { font-size: 1.2rem }

ol {
  display: grid;
  gap: 0.5rem;
  padding: 0;
  list-style: none;
}

li {
  display: grid;
  gap: 0.2rem;
  margin: 0;
  padding: 0.6rem 0.7rem;
  background: var(--kraft);
  animation: unfold 0.4s ease-out backwards;
}

.notes {
  display: flex;
  flex-wrap: wrap;
  gap: 0 0.7rem;
}

.remark {
  display: flex;
  gap: 0.4rem;
  align-items: center;
  color: var(--pencil);
  font-size: 0.9rem;
  font-weight: 700;
}

.agreed { color: var(--leaf) }
.insult { color: var(--alarm) }
.kindness { color: var(--rose) }

.doubt {
  padding: 0.25rem 0.5rem;
  background: var(--alarm);
  color: white;
  rotate: -1deg;
}

footer { justify-content: center }

@keyframes unfold {
  from { translate: 0 0.8rem; opacity: 0 }
}
