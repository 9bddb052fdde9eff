.calendar {
  display: flex;
  gap: 0.25rem;
  padding: 0;
  color: var(--cream);
  font-size: 0.78rem;
  line-height: 1.3;
  list-style: none;
}

li {
  display: grid;
  justify-items: center;
  margin: 0;
  padding: 0.2rem 0.6rem;
  border-radius: 3px;
  background: rgb(255 255 255 / 0.08);
}

.past {
  background: none;
  color: #9db8b1;
}

li[aria-current="date"] {
  background: var(--gold);
  color: var(--ink);
}

@media (forced-colors: active) {
  li[aria-current="date"] {
    forced-color-adjust: none;
    background: CanvasText;
    color: Canvas;
  }
}

.signs {
  display: flex;
  gap: 0.25rem;
  align-items: center;
}

/* The icons say enough here, and the words are kept for screen readers. */
@media (width < 68rem) {
  li { padding-inline: 0.45rem }

  .word {
    position: absolute;
    width: 1px;
    overflow: hidden;
    clip-path: inset(50%);
  }
}
