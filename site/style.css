@import "stet/look";

/* Red ink on warm paper, as in an old grammar. */
@palette { color: #9a3324; gray: warm }

:root {
  /* The first few of these have all the letters of the phonetic alphabet. */
  --font-heading: "Charis SIL", "Gentium Plus", "Noto Serif", Charter, Cambria, Georgia, serif;
  --font-size: 15px;
}

.brand { font-family: var(--font-heading) }
.account { color: inherit; text-decoration: none }

.tiles {
  display: grid;
  grid-template-columns: repeat(auto-fill, minmax(min(19rem, 100%), 1fr));
  gap: 1rem;
  padding: 0;
  list-style: none;
}

/* Signing in */
.sign-in { width: 100%; max-width: 24rem; margin-inline: auto }
.signed-out { visibility: hidden }
.sign-in-again { width: 26rem; border: 0; background: none; box-shadow: none }
.sign-in-again[open] { display: grid; gap: 1rem }
.sign-in-again > .row { order: -1 }
.sign-in-again::backdrop { background: var(--background) }
fieldset[name=code] { display: contents }
