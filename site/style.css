@import "stet/look";

/* Red is kept for differences, as it is for the lines in a dialect atlas. */
@palette { color: #2c5f85; gray: warm; buttons: ink }

:root {
  --font-words: "Charis SIL", Charter, "Iowan Old Style", Cambria, "Noto Serif", "Liberation Serif", serif;
  --font-heading: var(--font-words);
  --font-size: .9375rem;
  --line: light-dark(#b5332a, #f0776b);
  --river: light-dark(#5b93b8, #6ea6cc);
}

h1 { font-size: clamp(1.6rem, 1.2rem + 1.4vw, 2.2rem) }
h2 { font-size: 1.4rem }
h2, h3 { font-family: var(--font-words) }

/* On a tablet, an editor's six links leave no room for the names on either side. */
@media (48rem <= width < 70rem) {
  .shell > header:has(nav a:nth-child(4)) :is(.brand > span, .wide-only) { display: none }
}

.spelling { font: italic 1.15em var(--font-words); overflow-wrap: anywhere }
.ungrouped, .no-answer { color: var(--muted-foreground) }

.earlier-name, .aside-note { display: block; font-size: .8rem; font-weight: 400; white-space: normal }

/* A red line runs down the side of a cell whose village differs from the one before it. */
td:has(.changes) { padding-inline-start: .75rem; box-shadow: inset 3px 0 var(--line) }

.sign-in { width: 100%; max-width: 24rem; margin-inline: auto }
.signed-out { visibility: hidden }
.sign-in-again { width: 26rem; border: 0; background: none; box-shadow: none }
.sign-in-again[open] { display: grid; gap: 1rem }
.sign-in-again > .row { order: -1 }
.sign-in-again::backdrop { background: var(--background) }
fieldset[name=code] { display: contents }
