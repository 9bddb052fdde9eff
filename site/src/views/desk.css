.desk {
  display: flex;
  flex-direction: column;
  min-height: 100dvh;
  overflow-x: clip;
}

.papers {
  display: grid;
  flex: 1;
  grid-template: "from-elephant for-elephant for-hippo from-hippo" / 1fr 1fr 1fr 1fr;
  gap: 1rem 1.25rem;
  align-items: start;
  width: 100%;
  max-width: 96rem;
  margin-inline: auto;
  padding: 0.9rem 1.25rem 1.5rem;
}

.papers > * { min-width: 0 }

.from-elephant { grid-area: from-elephant }
.from-hippo { grid-area: from-hippo }
.for-elephant { grid-area: for-elephant }
.for-hippo { grid-area: for-hippo }

.for-elephant, .for-hippo {
  position: sticky;
  top: 1rem;
  z-index: 1;
  display: grid;
  gap: 0.7rem;
}

footer {
  position: sticky;
  bottom: 0;
  z-index: 2;
  display: flex;
  gap: 0.5rem 1.5rem;
  align-items: center;
  justify-content: center;
  padding: 0.5rem 1.25rem;
  background: var(--desk-dark);
  box-shadow: 0 -4px 14px rgb(0 0 0 / 0.3);
}
