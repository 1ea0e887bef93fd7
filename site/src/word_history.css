.history { padding: 0; list-style: none }

.history li {
  position: relative;
  display: grid;
  grid-template-columns: repeat(auto-fit, minmax(14rem, 1fr));
  gap: 0 1rem;
  align-items: center;
  padding: 0.55rem 0 0.55rem 2rem;
}

/* A line runs down the steps, with a dot that's filled where the word changes. */
.history li::before, .history li::after { content: ""; position: absolute }
.history li::before { inset: 0 auto 0 6px; width: 2px; background: var(--border) }
.history li:first-child::before { top: 50% }
.history li:last-child::before { bottom: 50% }

.history li::after {
  box-sizing: border-box;
  inset: calc(50% - 7px) auto auto 0;
  width: 14px;
  height: 14px;
  border: 2px solid var(--change, var(--foreground));
  border-radius: 50%;
  background: var(--card);
}

.history li.effective::after { background: var(--change, var(--foreground)) }
.form { font: 1.5rem var(--font-heading); overflow-wrap: anywhere }
.form small { font: 0.9rem var(--font-sans) }
.modern .form { font-weight: 700 }

mark {
  padding: 0;
  background: none;
  color: var(--change);
  font-weight: 700;
  text-decoration: underline 2px;
  text-underline-offset: 0.2em;
}

select { min-width: 0; width: 100% }
