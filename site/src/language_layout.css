.language-heading {
  display: grid;
  grid-template-columns: minmax(0, 1fr) auto;
  gap: 0.75rem;
  overflow-wrap: anywhere;
}

h1 { font-size: 2rem }

h1 small {
  font: 400 1rem var(--font-sans);
  color: var(--muted-foreground);
  letter-spacing: 0;
  margin-inline-start: 0.4rem;
}

nav {
  grid-column: 1 / -1;
  display: flex;
  flex-wrap: wrap;
  gap: 0 1.5rem;
  border-bottom: 1px solid var(--border);
}

nav a {
  display: flex;
  align-items: center;
  gap: 0.4rem;
  padding: 0.6rem 0;
  margin-bottom: -1px;
  border-bottom: 2px solid transparent;
  color: var(--muted-foreground);
  font-weight: 500;
  text-decoration: none;
}

nav a:hover { color: var(--foreground) }
nav a[aria-current] { border-color: var(--primary); color: var(--foreground) }
