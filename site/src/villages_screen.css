.village-order { max-width: 38rem }
.valley-end { display: flex; align-items: center; gap: .5rem; color: var(--muted-foreground) }
.village { flex: 1; min-width: 0 }
.village-name { font: 1.15rem var(--font-words); overflow-wrap: anywhere }
.set-aside .village-name { color: var(--muted-foreground) }
