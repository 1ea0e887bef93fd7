.welcome {
  display: grid;
  gap: 2rem 4rem;
  align-content: center;
  align-items: center;
  max-width: 68rem;
  min-height: 90dvh;
  margin-inline: auto;
  padding: 2rem 1rem;
}

h1 { font-size: clamp(2.2rem, 6vw, 3.8rem); line-height: 1.05 }
.lead { font-size: 1.2rem; color: var(--muted-foreground) }
.fork { display: grid; grid-template-columns: repeat(auto-fit, minmax(15rem, 1fr)); gap: 0.75rem }
strong { color: var(--primary-text) }

@media (min-width: 60rem) {
  .welcome { grid-template-columns: 1fr 24rem }
}
