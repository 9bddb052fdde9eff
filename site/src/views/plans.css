.plans {
  display: grid;
  gap: 2px 1rem;
  padding: 0.25rem 0.75rem;
  background: var(--cream);
  font-size: 0.78rem;
  line-height: 1.3;
}

@media (width >= 40rem) {
  .plans { grid-template-columns: 1fr 1fr }
}

.plan-of-elephant { --flag: var(--elephant-flag) }
.plan-of-hippo { --flag: var(--hippo-flag) }

dl {
  display: grid;
  grid-template-columns: 3.9rem repeat(3, 1fr);
  gap: 0.2rem;
  align-items: center;
}

dt {
  color: var(--flag);
  font-weight: 700;
}

dd {
  border: 1px dashed #b5a17c;
  border-radius: 3px;
  color: var(--pencil);
  text-align: center;
  white-space: nowrap;
}

.settled {
  border: 1px solid var(--flag);
  background: var(--flag);
  color: white;
  font-weight: 700;
}
