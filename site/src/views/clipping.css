mark {
  padding: 0;
  border-radius: 2px;
  background: linear-gradient(transparent 55%, var(--marker) 55%);
  color: inherit;
}

/* High contrast drops the gradient. Left to adjust a mark, it would also put its black letters on
   a plate of the page's own color. Yellow is faint on white, so there's a line too. */
@media (forced-colors: active) {
  mark {
    forced-color-adjust: none;
    padding-inline: 0.12em;
    background: Mark;
    color: MarkText;
    text-decoration: underline;
  }
}

.strip {
  padding: 0.4rem 0.7rem;
  background: var(--paper);
  color: var(--hand-ink);
  font: var(--hand);
  clip-path: polygon(0 3px, 38% 0, 100% 2px, calc(100% - 3px) 100%, 55% calc(100% - 2px), 2px 100%);
}

.shift, .tone {
  color: var(--pencil);
  font-size: 0.8rem;
}

.shift b {
  font: italic 700 0.9rem var(--font-heading);
}

.shift del {
  background: none;
  color: inherit;
  text-decoration-color: var(--alarm);
}

.shift ins {
  background: none;
  color: var(--ink);
  font-weight: 700;
  text-decoration: none;
}

.tone {
  display: inline-flex;
  gap: 0.15rem;
  align-items: center;
  font-weight: 700;
}

.insult { color: var(--alarm) }
.kindness { color: var(--rose) }
