.columns { --gap: 1rem; --column-width: 18rem; align-items: stretch }
.card > a { margin-top: auto }
h3 { font-size: 1.2rem }
.examples { display: grid; gap: .5rem; margin: 0; padding: 0; list-style: none }
.examples li { display: grid; grid-template-columns: 1fr 1fr; column-gap: .75rem; margin: 0 }
.examples small { grid-column: 1 / -1; color: var(--muted-foreground) }
.examples div + div { padding-inline-start: .75rem; border-inline-start: 2px solid var(--line) }
.empty .row { margin-top: 1rem }
