.desk {
  display: flex;
  flex-direction: column;
  min-height: 100dvh;
  overflow-x: clip;
}

.papers {
  display: grid;
  flex: 1;
  grid-template: "from-elephant for-elephant for-hippo from-hippo" / 1fr 1fr 1fr 1fr;
  gap: 1rem 1.25rem;
  align-items: start;
  width: 100%;
  max-width: 96rem;
  margin-inline: auto;
  padding: 0.9rem 1.25rem 1.5rem;
}

.papers > * { min-width: 0 }

.from-elephant { grid-area: from-elephant }
.from-hippo { grid-area: from-hippo }
.for-elephant { grid-area: for-elephant }
.for-hippo { grid-area: for-hippo }

/* A reply stays beside the letters as they scroll. It's held by its foot, so that one too tall for
   the window still scrolls clear of the Post bar. A short one is padded out to the window's top. */
.for-elephant, .for-hippo {
  --room-above: 1rem;
  --room-below: 4rem;
  position: sticky;
  bottom: var(--room-below);
  z-index: 1;
  display: grid;
  gap: 0.7rem;
  align-content: start;
  align-self: end;
  min-height: min(100%, 100dvh - var(--room-above) - var(--room-below));
}

/* A warning makes the bar taller, and could hide the foot of a reply that was held in place. */
.desk:has(> footer :global([role="alert"])) :is(.for-elephant, .for-hippo) {
  position: static;
  align-self: start;
}

footer {
  position: sticky;
  bottom: 0;
  z-index: 2;
  display: flex;
  flex-wrap: wrap;
  gap: 0.4rem 1.5rem;
  align-items: center;
  justify-content: center;
  padding: 0.5rem 1.25rem;
  background: var(--desk-dark);
  box-shadow: 0 -4px 14px rgb(0 0 0 / 0.3);
}

.actions {
  display: grid;
  grid-template-columns: auto;
  gap: 0.4rem;
}

/* Each button keeps its own place and width, so both halves of a double click land on the same one. */
.actions:has(.on-desk) {
  grid-template-columns: var(--step-width) var(--step-width) var(--post-width);
  --step-width: 12rem;
  --post-width: 13.5rem;
}

.redo { grid-column: 2 }
.actions .primary { grid-column: -2 }

.take-back, .redo {
  gap: 0 0.3em;
  padding-inline: 0.2rem;
}

.verb {
  display: flex;
  gap: 0.25rem;
  align-items: center;
}

@media (width < 78rem) {
  footer {
    column-gap: 0.75rem;
    padding-inline: 0.4rem;
  }

  .actions:has(.on-desk) {
    --step-width: 5.6rem;
    --post-width: minmax(0, 11.75rem);
  }

  .actions:has(.on-desk) button {
    min-height: 2.4rem;
    padding-block: 0;
    font-size: 0.8rem;
    line-height: 1.2;
  }

  .take-back, .redo { flex-direction: column }

  .on-desk ~ .primary {
    padding-inline: 0.4rem;
    white-space: normal;
  }
}

.narrow-head { display: none }

@media (width < 68rem) {
  .narrow-head {
    position: sticky;
    top: 0;
    z-index: 2;
    display: block;
    box-shadow: 0 2px 6px rgb(0 0 0 / 0.3);
  }

  .reply-tabs {
    display: flex;
    gap: 0;
    margin: 0;
    padding: 0;
    border: 0;
    border-radius: 0;
    background: var(--desk-dark);
    box-shadow: none;
  }

  .reply-tabs :global([role="tab"]) {
    flex: 1;
    justify-content: center;
    min-height: 2.6rem;
    border-radius: 0;
    color: var(--cream);
  }

  .reply-tabs :global([aria-selected="true"]) {
    background: var(--kraft);
    color: var(--ink);
  }

  .papers { grid-template: "letters reply" / 1fr 1fr }
  .from-elephant, .from-hippo { grid-area: letters }
  .for-elephant, .for-hippo { grid-area: reply; --room-above: 5rem }
  .papers > .aside { display: none }
}

@media (width < 40rem) {
  .papers {
    grid-template: "reply" auto "letters" 1fr / 1fr;
    padding-inline: 0.75rem;
  }

  .for-elephant, .for-hippo { position: static; min-height: 0 }
}

@media (width < 23rem) {
  .on-desk ~ .primary :global(svg) { display: none }
}
