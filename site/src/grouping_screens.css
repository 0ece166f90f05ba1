/* Where there's room for one column, Stet's look shows what's beside the list in its place. That
   suits a board, but the summary goes above the list, and they scroll as one page. */
@media (width <= 64rem) {
  .split:has(> .queue-summary) { display: flex; flex-direction: column-reverse; justify-content: start; height: auto }
  .split:has(> .queue-summary) > * { display: block; flex: none; overflow: visible }
  .queue-summary { padding-block: 1.5rem 0 }
  .queue-summary .empty { padding: 0 }
}

/* These have a meaning's name, which may be long. A button takes a line of its own before it wraps. */
h1, .button { white-space: normal; overflow-wrap: anywhere }
.button { flex-basis: auto }
