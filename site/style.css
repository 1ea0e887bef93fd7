@import "stet/look";

/* Red ink on warm paper, as in an old grammar. */
@palette { color: #9a3324; gray: warm }

:root {
  /* The first few of these have all the letters of the phonetic alphabet. */
  --font-heading: "Charis SIL", "Gentium Plus", "Noto Serif", Charter, Cambria, Georgia, serif;
  --font-size: 15px;
}

.brand { font-family: var(--font-heading) }
.account { color: inherit; text-decoration: none }

.tiles {
  display: grid;
  grid-template-columns: repeat(auto-fill, minmax(min(19rem, 100%), 1fr));
  gap: 1rem;
  padding: 0;
  list-style: none;
}

.with-aside {
  display: grid;
  grid-template-columns: minmax(0, 1fr);
  gap: 1.5rem;
  align-items: start;
}

@media (min-width: 60rem) {
  .with-aside { grid-template-columns: minmax(0, 1fr) 24rem }
  .with-aside.aside-first { grid-template-columns: 24rem minmax(0, 1fr) }
}

dialog.roomy { width: 38rem; max-width: calc(100vw - 2rem) }
h2 { font-family: var(--font-heading); font-size: 1.3rem }

/* These space their contents by a gap. */
.card :is(p, h2, h3, ul, ol), .preview p { margin-block: 0 }
h2 small { font: 400 0.9rem var(--font-sans) }

/* Words and formulas */
.word, .formula { font-family: var(--font-heading); overflow-wrap: anywhere }
.word { font-size: 1.15em }

.headword {
  font-size: clamp(2.2rem, 7vw, 3.4rem);
  font-weight: 500;
  line-height: 1.1;
  overflow-wrap: anywhere;
}

.eyebrow {
  color: var(--primary-text);
  font-size: 0.8rem;
  font-weight: 600;
  letter-spacing: 0.08em;
  text-transform: uppercase;
}

.formula { font-size: 1.45rem }
.examples { max-width: none; display: flex; flex-wrap: wrap; gap: 0 1.25rem; align-items: baseline }

.preview {
  display: grid;
  gap: 0.35rem;
  padding: 1rem;
  border-radius: var(--radius);
  background: var(--muted);
}

/* Each of the five sound changes has a color. */
.change-0 { --change: light-dark(#1d5fa8, #86b9f5) }
.change-1 { --change: light-dark(#8f5400, #efb45c) }
.change-2 { --change: light-dark(#1b6e4b, #6fd0a2) }
.change-3 { --change: light-dark(#7a3fa8, #cba2f0) }
.change-4 { --change: light-dark(#ad2c63, #f598bf) }

.change-chip {
  display: inline-block;
  padding: 0.1rem 0.6rem;
  border-radius: 1rem;
  background: color-mix(in srgb, var(--change) 13%, var(--card));
  color: var(--change);
  font-size: 0.87rem;
  font-weight: 600;
  overflow-wrap: anywhere;
}

.pairs { display: grid; gap: 0.35rem; align-content: start; padding: 0; list-style: none }
.order-chips { display: inline-flex; flex-wrap: wrap; gap: 0.3rem; align-items: center }

/* Signing in */
.sign-in { width: 100%; max-width: 24rem; margin-inline: auto }
.signed-out { visibility: hidden }
.sign-in-again { width: 26rem; border: 0; background: none; box-shadow: none }
.sign-in-again[open] { display: grid; gap: 1rem }
.sign-in-again > .row { order: -1 }
.sign-in-again::backdrop { background: var(--background) }
fieldset[name=code] { display: contents }
