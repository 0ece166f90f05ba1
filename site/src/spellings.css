.word-chips { display: inline-flex; flex-wrap: wrap; align-items: baseline; gap: .2rem }
.word-chip { padding: .1rem .4rem; border-radius: .3rem; background: light-dark(oklch(92% .05 var(--hue)), oklch(37% .06 var(--hue))) }

/* These are as many as `color_count` in spellings.stet. */
.word-0 { --hue: 240 }
.word-1 { --hue: 90 }
.word-2 { --hue: 150 }
.word-3 { --hue: 310 }
.word-4 { --hue: 45 }
.word-5 { --hue: 195 }
.word-6 { --hue: 355 }
.word-7 { --hue: 120 }

/* It's upright and ringed, so that it isn't read as a letter or a tone mark, even on paper. */
.word-number {
  display: inline-block; min-width: 1.15rem; padding-inline: .15rem; border: 1px solid; border-radius: 1rem; background: var(--card);
  font: 600 .7rem / calc(1.15rem - 2px) var(--font-sans); text-align: center; vertical-align: .1em; user-select: none;
}
