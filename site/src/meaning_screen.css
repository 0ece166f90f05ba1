h1 small { font-size: .6em; font-weight: 400; letter-spacing: 0 }
.river { display: block; padding: 1rem 1rem 1rem 1.75rem; list-style: none }
.river li { margin: 0; border-inline-start: 4px solid var(--river) }

.stop { position: relative; display: grid; grid-template-columns: 10rem 1fr auto; gap: .3rem 1rem; align-items: baseline; padding: .55rem 0 .55rem 1.25rem }
.stop::before {
  content: ""; position: absolute; top: .9rem; left: -9px; width: 14px; height: 14px;
  border: 3px solid var(--foreground); border-radius: 50%; background: var(--card);
}
h2 { font-size: 1.1rem; overflow-wrap: anywhere }

.answers { display: grid; gap: .75rem }
.answer { display: grid; grid-template-columns: 11rem 1fr; gap: .2rem 1rem; align-items: baseline }
.answer :is(p, button) { margin-block: 0 .15rem; font-size: .875rem; overflow-wrap: anywhere }
.source, .set-aside { color: var(--muted-foreground) }

.change { display: flex; max-width: none; align-items: center; gap: .75rem; margin-inline-start: -1rem; color: var(--line); font-size: .8rem; font-weight: 600 }
.change::before { content: ""; flex: 1; border-top: 3px solid }

@media (width < 48rem) {
  .stop { grid-template-columns: 1fr auto }
  .answers { grid-area: 2 / 1 / 3 / 3 }
  .answer { grid-template-columns: 1fr }
}
