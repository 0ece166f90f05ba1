.box {
  display: grid; grid-template-columns: 10rem minmax(0, 1fr) auto; gap: .5rem 1rem; align-items: center;
  padding: .75rem 1rem; border: 1px solid var(--border); border-radius: var(--radius); background: var(--card);
}
.loose { border: 1px dashed var(--input); background: none }
h2 { font-size: 1.15rem; overflow-wrap: anywhere }
.loose h2 { color: var(--muted-foreground); font: 500 1em var(--font-sans) }
.slips { min-height: 3.25rem }

.slip { display: flex; flex-wrap: wrap; gap: .25rem .5rem; align-items: center; min-width: 0 }
.slip small { display: block; max-width: 13rem; color: var(--muted-foreground) }

@media (width < 60rem) {
  .box { grid-template-columns: minmax(0, 1fr) auto }
  .slips { grid-area: 2 / 1 / 3 / 3 }
}
