.row :global(input[type=search]) { width: 23rem; max-width: 100% }

@media screen { .pin-first { max-height: 85dvh } }
.pin-first :global(:is(td, th):not(:first-child)) { padding-inline: .45rem .15rem }
.pin-first :global(tr:has(.found-note) > *) { padding-block: .4rem; vertical-align: baseline }

/* The Meaning column stays over the others as they scroll, so it takes no spare width.
   word_cells.css limits it to a share of this container. */
.pin-first { container-type: inline-size }
.pin-first :global(thead th:first-child) { width: 0 }
