.cover {
  display: grid;
  gap: 1.6rem;
  min-height: 100dvh;
  align-content: start;
  padding-bottom: 3rem;
  color: var(--cream);
}

.cover > :not(header) {
  width: min(64rem, 100% - 2rem);
  margin-inline: auto;
}

header {
  position: relative;
  background: #f3b9a0;
}

h1 {
  position: absolute;
  inset: 6% 0 auto;
  color: #4a2417;
  font-size: clamp(1.9rem, min(5vw, 8vh), 4rem);
  text-align: center;
}

@media (width < 40rem) {
  header { padding-top: 2.6rem }
}

.pitch {
  display: flex;
  flex-wrap: wrap;
  gap: 1rem 2.5rem;
  align-items: center;
  justify-content: center;
}

.pitch > p {
  flex: 1 1 24rem;
  font: 1.25rem / 1.4 var(--font-heading);
}

strong { color: var(--gold) }

figure {
  display: grid;
  gap: 0.3rem;
  margin: 0;
  padding: 0.8rem 1rem 0.6rem;
  background: var(--kraft);
  box-shadow: var(--lift);
  rotate: 1.5deg;
}

figcaption {
  display: flex;
  flex-wrap: wrap;
  gap: 0 0.7rem;
  margin: 0;
}

.tellings {
  display: grid;
  gap: 1.25rem;
  padding: 0;
  list-style: none;
}

/* Three columns would leave the fourth envelope by itself. */
@media (width >= 34rem) {
  .tellings { grid-template-columns: repeat(2, 1fr) }
}

@media (width >= 64rem) {
  .tellings { grid-template-columns: repeat(4, 1fr) }
}

.tellings li { margin: 0 }

/* These have the striped edge of an airmail envelope. */
.tellings a {
  display: flex;
  flex-direction: column;
  gap: 0.3rem;
  height: 100%;
  padding: 0.9rem 1.1rem;
  border: 7px solid transparent;
  background:
    linear-gradient(var(--cream) 0 0) padding-box,
    repeating-linear-gradient(-45deg, #c8452b 0 12px, var(--cream) 0 20px, #3b5ea8 0 32px, var(--cream) 0 40px) border-box;
  box-shadow: var(--lift);
  color: var(--ink);
  text-decoration: none;
  transition: 0.15s;
}

.tellings a:hover {
  translate: 0 -4px;
  rotate: -0.7deg;
}

.tellings h2 { font-size: 1.45rem }
.tellings small, .tellings p { color: var(--pencil) }
.tellings p { flex: 1; font-size: 0.92rem }

.stamp {
  display: flex;
  gap: 0.3rem;
  align-items: center;
  align-self: end;
  padding: 0.25rem 1rem;
  border-radius: 3px;
  background: var(--primary);
  color: white;
  font-weight: 700;
}

.won { background: var(--leaf) }
.spotless { background: var(--gold); color: var(--ink) }

section h2 {
  margin-bottom: 0.6rem;
  font-size: 1.25rem;
}

.endings ul {
  display: grid;
  grid-template-columns: repeat(auto-fit, minmax(9rem, 1fr));
  gap: 0.6rem;
  padding: 0;
  list-style: none;
}

.endings li {
  display: grid;
  place-content: center;
  margin: 0;
  padding: 0.6rem 0.4rem;
  border: 1px dashed #6f918a;
  color: #b4cdc6;
  font: 700 0.95rem var(--font-heading);
  text-align: center;
}

.endings .found {
  border-color: transparent;
  background: var(--kraft);
  color: var(--ink);
}

.how {
  padding: 1.25rem 1.5rem;
  background: var(--cream);
  box-shadow: var(--lift);
  color: var(--ink);
}
