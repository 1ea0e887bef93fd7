.change-card {
  display: grid;
  gap: 0.35rem;
  padding-block: 0.9rem;
  border-inline-start: 4px solid var(--change);
}

.formula { margin-inline-end: 1rem }
.reading { display: inline-block }
.classes { display: grid; grid-template-columns: auto 1fr; gap: 0.4rem 1rem; align-items: baseline }
.classes dt { font-weight: 700; color: var(--primary-text) }
.classes dd { margin: 0 }
