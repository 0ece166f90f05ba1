figure { margin-inline: 0 }
figcaption { margin-top: .75rem; color: var(--muted-foreground); font-size: .875rem }
.scroller { overflow-x: auto; border: 1px solid var(--border); border-radius: calc(var(--radius) * 1.5); background: var(--card) }

.chart { position: relative; isolation: isolate; display: flex; margin: 0; list-style: none }
.chart li { margin: 0; padding: 0 }
.place { position: relative; font: 600 1rem/1.15 var(--font-words) }
.place::before {
  content: ""; position: absolute; z-index: 1; width: 14px; height: 14px;
  border: 3px solid var(--foreground); border-radius: 50%; background: var(--card);
}

.boundary a { display: flex; align-items: center; gap: .4rem; color: inherit; text-decoration: none }
.boundary a:hover { background: color-mix(in oklab, var(--line) 9%, transparent) }
.bar { display: flex; flex: none; gap: 2px }
.bar i { flex: 1; border-radius: 2px; background: color-mix(in oklab, var(--line) 62%, var(--card)) }
.strongest .bar i, .boundary a:hover .bar i { background: var(--line) }
.figure b { font-size: 1.25rem; font-variant-numeric: tabular-nums }
.figure small { color: var(--muted-foreground) }

/* On a wide screen the river runs from left to right, below a ridge that falls toward its mouth. */
@media (width >= 48rem) {
  .chart { align-items: start; min-width: min-content; padding: 1rem 3.5rem 1.5rem }
  .chart::before {
    content: ""; position: absolute; z-index: -1; inset: 1.5rem 0 auto; height: 17.6rem;
    background: linear-gradient(color-mix(in oklab, var(--river) 20%, transparent), color-mix(in oklab, var(--river) 6%, transparent));
    clip-path: polygon(0 22%, 4% 2%, 7% 17%, 9% 11%, 14% 34%, 18% 19%, 21% 31%, 24% 26%, 31% 51%, 36% 41%, 43% 60%,
      48% 52%, 56% 70%, 62% 65%, 71% 80%, 78% 77%, 88% 90%, 100% 95%, 100% 100%, 0 100%);
  }
  .chart .place { flex: none; width: 0; margin-top: 18rem }
  .place::before { top: -5px; left: -7px }
  .place span { display: block; width: 6rem; margin: 1.1rem -3rem 0; text-align: center; overflow-wrap: anywhere; hyphens: auto }
  .boundary { flex: 1; min-width: 6rem; border-bottom: 4px solid var(--river) }
  .boundary a { flex-direction: column-reverse; height: 18rem; padding-bottom: 3px; border-radius: var(--radius) var(--radius) 0 0 }
  .bar { flex-direction: column; width: 2.75rem; height: calc(var(--share) * .14rem) }
  .figure { display: grid; text-align: center; line-height: 1.2 }
}

/* On a phone it runs down the page. */
@media (width < 48rem) {
  .chart { flex-direction: column; padding: 1rem 1rem 1rem 1.5rem }
  .chart li { padding-left: 1rem; border-left: 4px solid var(--river) }
  .place::before { top: 2px; left: -9px }
  .boundary a { height: 2.75rem }
  .bar { width: calc(var(--share) * .7%); height: 1.25rem }
}
