.track { display: flex; align-items: center; min-height: 2.1rem }
.track + .track { border-top: 1px solid var(--border); padding-block: 0.35rem }
.word { display: block; padding-inline-start: 0.6rem; font-size: 0.95rem }
.track > * { flex: 0 0 2.1rem; text-align: center }
.track > :first-child { flex: 1; min-width: 0; text-align: start }
svg { height: 2.1rem; fill: var(--muted-foreground) }
svg.certain { fill: var(--primary) }

@media (prefers-reduced-motion: no-preference) {
  circle { transition: r 0.4s }
}
