.desk {
  display: flex;
  flex-direction: column;
  min-height: 100dvh;
  overflow-x: clip;
}

.papers {
  display: grid;
  flex: 1;
  grid-template: "from-elephant for-elephant for-hippo from-hippo" / 1fr 1fr 1fr 1fr;
  gap: 1rem 1.25rem;
  align-items: start;
  width: 100%;
  max-width: 96rem;
  margin-inline: auto;
  padding: 0.9rem 1.25rem 1.5rem;
}

.papers > * { min-width: 0 }

.from-elephant { grid-area: from-elephant }
.from-hippo { grid-area: from-hippo }
.for-elephant { grid-area: for-elephant }
.for-hippo { grid-area: for-hippo }

/* A reply stays beside the letters as they scroll. It's held by its foot, so that one too tall for
   the window still scrolls clear of the Post bar. A short one is padded out to the window's top. */
.for-elephant, .for-hippo {
  --room-above: 1rem;
  --room-below: 4rem;
  position: sticky;
  bottom: var(--room-below);
  z-index: 1;
  display: grid;
  gap: 0.7rem;
  align-content: start;
  align-self: end;
  min-height: min(100%, 100dvh - var(--room-above) - var(--room-below));
}

footer {
  position: sticky;
  bottom: 0;
  z-index: 2;
  display: flex;
  flex-wrap: wrap;
  gap: 0.4rem 1.5rem;
  align-items: center;
  justify-content: center;
  padding: 0.5rem 1.25rem;
  background: var(--desk-dark);
  box-shadow: 0 -4px 14px rgb(0 0 0 / 0.3);
}

.actions {
  display: flex;
  gap: 0.5rem;
}

.reply-tabs { display: none }

@media (width < 68rem) {
  .reply-tabs {
    position: sticky;
    top: 0;
    z-index: 2;
    display: flex;
    gap: 0;
    margin: 0;
    padding: 0;
    border: 0;
    border-radius: 0;
    background: var(--desk-dark);
    box-shadow: none;
  }

  .reply-tabs :global([role="tab"]) {
    flex: 1;
    justify-content: center;
    min-height: 2.6rem;
    border-radius: 0;
    color: var(--cream);
  }

  .reply-tabs :global([aria-selected="true"]) {
    background: var(--kraft);
    color: var(--ink);
  }

  .papers { grid-template: "letters reply" / 1fr 1fr }
  .from-elephant, .from-hippo { grid-area: letters }
  .for-elephant, .for-hippo { grid-area: reply; --room-above: 3.4rem }
  .papers > .aside { display: none }
}

@media (width < 40rem) {
  .papers {
    grid-template: "reply" auto "letters" 1fr / 1fr;
    padding-inline: 0.75rem;
  }

  .for-elephant, .for-hippo { position: static; min-height: 0 }
  .which-day { display: none }
  footer { padding-inline: 0.4rem }
}
