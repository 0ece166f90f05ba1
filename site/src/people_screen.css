li { align-items: center; gap: .75rem }
li > * { align-self: center }
