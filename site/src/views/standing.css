.standing {
  display: grid;
  gap: 0.5rem;
  padding: 0.6rem 0.8rem 0.7rem;
  border-top: 4px solid var(--flag);
  border-radius: 3px;
  background: var(--cream);
  box-shadow: var(--lift);
  font-size: 0.82rem;
}

.of-elephant { --flag: var(--elephant-flag) }
.of-hippo { --flag: var(--hippo-flag) }

header {
  display: flex;
  flex-wrap: wrap;
  gap: 0 0.5rem;
  align-items: center;
}

.face {
  width: 2.2rem;
  overflow: hidden;
  border-radius: 50%;
  background: var(--kraft);
}

h2 {
  flex: 1;
  font-size: 1.2rem;
}

header button { font-size: inherit }

.plan {
  display: grid;
  grid-template-columns: repeat(3, 1fr);
  gap: 0.3rem;
  text-align: center;
}

.plan div {
  display: block;
  padding: 0.2rem 0;
  border: 1px dashed #b5a17c;
  border-radius: 3px;
  color: var(--pencil);
}

.plan dt {
  color: inherit;
  font-size: 0.66rem;
  letter-spacing: 0.08em;
  text-transform: uppercase;
}

.plan .agreed {
  border: 1px solid var(--flag);
  background: var(--flag);
  color: white;
}

.agreed dd { font-weight: 700 }

.refusals { color: var(--pencil) }

.gauges {
  display: grid;
  grid-template-columns: auto 1fr;
  gap: 0.25rem 0.6rem;
}

.gauges dt { color: var(--pencil) }

.gauges dd {
  display: flex;
  flex-wrap: wrap;
  gap: 0 0.4rem;
  justify-content: space-between;
}

.scale {
  display: flex;
  gap: 3px;
  align-items: center;
  color: var(--pencil);
}

.scale i {
  width: 7px;
  height: 7px;
  border-radius: 50%;
  background: #cdbb95;
}

.scale .here {
  width: 13px;
  height: 13px;
  background: var(--flag);
}

.reading { font-weight: 700 }
.fond { color: var(--rose) }
.cross { color: var(--alarm) }

/* High contrast paints a background only in one of its own colors, and doesn't recolor an icon. */
@media (forced-colors: active) {
  .scale i, .scale .here { background: CanvasText }
  .fond, .cross { color: CanvasText }
}
