.language-card {
  position: relative;
  display: flex;
  flex-direction: column;
  gap: 0.5rem;
  overflow-wrap: anywhere;
}

.language-card:hover { border-color: var(--primary) }
.language-card h2 { font-size: 1.5rem }
.language-card a { color: inherit; text-decoration: none }
.language-card a::after { content: ""; position: absolute; inset: 0 }
.language-card p.row { margin-top: auto; padding-top: 0.5rem }
