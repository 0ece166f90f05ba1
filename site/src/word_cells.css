/* The Meaning column takes half of the table's visible width at most. The data table pads the cell
   around this, so that much is left over. src/phones.tests measures the whole. */
.meaning {
  --room-for-padding: 1.75rem;
  width: max-content; max-width: calc(50cqi - var(--room-for-padding)); white-space: normal; overflow-wrap: anywhere;
}

.cell :global(.spelling) { font-size: 1rem; white-space: nowrap }

.found-note { width: max-content; max-width: min(16rem, 45vw); margin-top: .4rem }
.found-note .spelling { font-size: 1rem; white-space: normal }
.found-note p { margin: 0; font-size: .8rem; white-space: pre-wrap; overflow-wrap: anywhere }
