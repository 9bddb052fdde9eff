.reply {
  display: grid;
  gap: 0.45rem;
  padding: 0.8rem 0.8rem 0.7rem;
  background: var(--kraft);
  box-shadow: var(--lift);
}

/* A clipping flies in from the far side of the desk, where it was cut. */
.to-elephant { --cut-from: 50vw }
.to-hippo { --cut-from: -50vw }

h3 {
  display: flex;
  justify-content: space-between;
  padding-bottom: 0.4rem;
  border-bottom: 1px solid rgb(0 0 0 / 0.15);
  font: 400 0.78rem var(--font-sans);
  letter-spacing: 0;
}

time { font-weight: 700 }

.printed { font: 700 1.15rem var(--font-heading) }

.signature {
  display: flex;
  gap: 0.3rem;
  align-items: center;
  justify-content: end;
}

.room {
  display: grid;
  gap: 0.4rem;
  place-items: center;
  padding: 0.5rem 1rem;
  border: 1px dashed rgb(0 0 0 / 0.3);
  color: var(--pencil);
  font-size: 0.85rem;
  text-align: center;
}

@media (width >= 40rem) {
  .room.first { padding-block: 2rem }
}

.reply :global(.clippings > li) {
  gap: 0;
  margin-inline: -0.5rem;
  padding: 0;
  border-color: transparent;
  background: var(--kraft);
}

/* The handle is drawn in the color of the text, which high contrast doesn't change for it. */
@media (forced-colors: active) {
  .reply :global(.sortable-handle) { color: CanvasText }
}

.pasted {
  display: grid;
  flex: 1;
  grid-template-columns: 1fr auto;
  gap: 0.2rem 0.1rem;
  align-items: center;
}

.glued {
  filter: drop-shadow(0 1px 1px rgb(0 0 0 / 0.4));
  rotate: -0.8deg;
}

.flying { animation: fly-in 0.4s cubic-bezier(0.2, 0.8, 0.3, 1) }

.notes {
  display: flex;
  flex-wrap: wrap;
  grid-column: 1 / -1;
  gap: 0 0.7rem;
  align-items: center;
}

@keyframes fly-in {
  from { translate: var(--cut-from) 2rem; rotate: 9deg; scale: 1.1 }
}
