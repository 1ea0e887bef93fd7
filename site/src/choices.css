.choices {
  display: grid;
  grid-template-columns: repeat(auto-fit, minmax(min(17.5rem, 100%), 1fr));
  gap: 0.75rem;
  padding: 0;
  list-style: none;
}

.choice {
  display: flex;
  flex-direction: column;
  gap: 0.35rem;
  padding: 1rem;
  border: 1px solid var(--border);
  border-radius: var(--radius);
  background: var(--background);
}

.choice:has(button:hover), .choice:focus-within { border-color: var(--primary) }
.choice h3 { font-size: 1.9rem; font-weight: 600; line-height: 1.1 }
.choice .pairs { flex: 1; margin-block: 0.25rem 0.4rem }
.choice button { color: var(--primary-text); white-space: normal; overflow-wrap: anywhere }
.choice button:hover { background: var(--primary); color: var(--primary-foreground) }
.lineage { font-size: 1rem }
.share { height: 5px; margin-top: 0.3rem; border-radius: 3px; background: var(--border); overflow: hidden }
.share div { height: 100%; background: var(--primary) }
.otherwise { justify-content: center }
