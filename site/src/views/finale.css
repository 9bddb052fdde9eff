.finale {
  min-height: 100dvh;
  padding-bottom: 2rem;
}

article {
  position: relative;
  display: grid;
  gap: 0.9rem;
  width: min(46rem, 100% - 1.5rem);
  margin: 1.25rem auto 0;
  padding: 1.5rem clamp(1rem, 4vw, 2.5rem);
  background: var(--cream);
  box-shadow: var(--lift);
  text-align: center;
}

h1 {
  outline: none;
  font-size: clamp(1.7rem, 5vw, 2.4rem);
}

.reason { font-weight: 700 }
.story { font: 1.15rem / 1.5 var(--font-heading) }
.dare { color: var(--pencil) }

.medal {
  display: flex;
  gap: 0.4rem;
  align-items: center;
  justify-self: center;
  padding: 0.3rem 0.9rem;
  background: var(--gold);
  font-weight: 700;
  rotate: -1deg;
}

footer {
  display: flex;
  flex-wrap: wrap;
  gap: 0.6rem;
  justify-content: center;
}
