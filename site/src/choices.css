.choices { container-type: inline-size; display: grid; gap: 0.6rem; padding: 0; list-style: none }

.choice {
  display: grid;
  grid-template: "form keeps" "pairs pairs" / minmax(0, 1fr) 9.5rem;
  gap: 0.5rem 1rem;
  align-items: center;
  padding: 0.7rem 1rem;
  border: 1px solid var(--border);
  border-radius: var(--radius);
  background: var(--background);
}

@container (min-width: 40rem) {
  .choice { grid-template: "form pairs keeps" / minmax(0, 1fr) 16.5rem 9.5rem }
}

.choice:has(button:hover), .choice:focus-within { border-color: var(--primary) }
.choice h3 { font-size: 1.9rem; font-weight: 600; line-height: 1.1 }
.choice .pairs { grid-area: pairs }
.choice button { color: var(--primary-text); font-weight: 600 }
.choice button:hover { background: var(--primary); color: var(--primary-foreground) }
.lineage { color: var(--muted-foreground); font-size: 1rem; text-decoration-color: var(--border) }
.outcome { grid-area: keeps; display: grid; gap: 0.25rem; text-align: center }
.outcome small { font-size: 0.8rem }

.share {
  height: 4px;
  margin-top: 0.2rem;
  border-radius: 2px;
  background: var(--border);
  overflow: hidden;
}

.share div { height: 100%; background: var(--primary) }
.otherwise { justify-content: center }
