@import "stet/look";

/* Red is kept for differences, as it is for the lines in a dialect atlas, so buttons are in ink. */
@palette { color: #b5332a; gray: warm; buttons: ink }

:root {
  --font-words: "Charis SIL", Charter, "Iowan Old Style", Cambria, "Noto Serif", "Liberation Serif", serif;
  --font-heading: var(--font-words);
}

.sign-in { width: 100%; max-width: 24rem; margin-inline: auto }
.signed-out { visibility: hidden }
.sign-in-again { width: 26rem; border: 0; background: none; box-shadow: none }
.sign-in-again[open] { display: grid; gap: 1rem }
.sign-in-again > .row { order: -1 }
.sign-in-again::backdrop { background: var(--background) }
fieldset[name=code] { display: contents }
