@import "stet/look";

/* Red is kept for differences, as it is for the lines in a dialect atlas. */
@palette { color: #2c5f85; gray: warm; buttons: ink }

:root {
  --font-words: "Charis SIL", Charter, "Iowan Old Style", Cambria, "Noto Serif", "Liberation Serif", serif;
  --font-heading: var(--font-words);
  --font-size: .9375rem;
  --line: light-dark(#b5332a, #f0776b);
  --river: light-dark(#5b93b8, #6ea6cc);
}

h1 { font-size: clamp(1.6rem, 1.2rem + 1.4vw, 2.2rem) }
h2 { font-size: 1.4rem }
h2, h3 { font-family: var(--font-words) }

/* On a tablet, an editor's six links leave no room for the names on either side. */
@media (48rem <= width < 70rem) {
  .shell > header:has(nav a:nth-child(4)) :is(.brand > span, .wide-only) { display: none }
}

.spelling { font: italic 1.15em var(--font-words); overflow-wrap: anywhere }
.ungrouped, .no-answer { color: var(--muted-foreground) }

.earlier-name, .aside-note { display: block; font-size: .8rem; font-weight: 400; white-space: normal }

@media screen { .word-list .pin-first { max-height: 85dvh } }
@media (width >= 48rem) { main.word-list { max-width: 96rem; margin-inline: auto; padding-inline: 1.25rem } }
.word-list .spelling { white-space: nowrap; font-size: 1rem }
.word-list :is(td, th):not(:first-child) { padding-inline: .45rem .15rem }
.word-list input[type=search] { width: 23rem; max-width: 100% }

/* The Meaning column stays over the others as they scroll. So it takes no spare width, and with its
   padding, half of what's visible at most. */
.word-list .pin-first { container-type: inline-size }
.word-list thead th:first-child { width: 0 }
.word-list .meaning { width: max-content; max-width: calc(50cqi - 1.75rem); white-space: normal; overflow-wrap: anywhere }

tr:has(.found-note) > * { padding-block: .4rem; vertical-align: baseline }
.found-note { width: max-content; max-width: min(16rem, 45vw); margin-top: .4rem }
.found-note .spelling { white-space: normal }
.found-note p { margin: 0; font-size: .8rem; white-space: pre-wrap; overflow-wrap: anywhere }

/* A red line runs down the side of a cell whose village differs from the one before it. */
td:has(.changes) { padding-inline-start: .75rem; box-shadow: inset 3px 0 var(--line) }

.sign-in { width: 100%; max-width: 24rem; margin-inline: auto }
.signed-out { visibility: hidden }
.sign-in-again { width: 26rem; border: 0; background: none; box-shadow: none }
.sign-in-again[open] { display: grid; gap: 1rem }
.sign-in-again > .row { order: -1 }
.sign-in-again::backdrop { background: var(--background) }
fieldset[name=code] { display: contents }
