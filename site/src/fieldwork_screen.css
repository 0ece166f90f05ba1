.fieldwork { display: grid; grid-template-columns: 15rem minmax(0, 1fr); gap: 1rem 2.5rem; align-items: start }

nav { display: grid; gap: .15rem }
nav a {
  display: grid; grid-template-columns: 1fr auto; gap: .3rem .75rem; align-items: center;
  padding: .5rem .75rem; border-radius: var(--radius); color: inherit; text-decoration: none;
}
nav a:hover, nav a[aria-current] { background: var(--accent) }
nav a[aria-current] { font-weight: 600 }
.covered { color: var(--muted-foreground); font-weight: 400 }
.track { grid-column: 1 / -1; display: flex; height: 4px; border-radius: 2px; background: var(--border) }
.track span { border-radius: inherit; background: var(--river) }

.list li { flex-wrap: nowrap }
.list button { flex: none }
.gap { font: 1.15rem var(--font-words) }
.reason { color: var(--muted-foreground); font-size: .875rem }
.hides-change { color: var(--line) }

@media (width < 48rem) {
  .fieldwork { grid-template-columns: minmax(0, 1fr) }
  nav { display: flex; overflow-x: auto; white-space: nowrap }
  nav a { flex: none }
}
