input { height: 3rem; font: italic 1.5rem var(--font-words) }
.letters { display: grid; grid-template-columns: repeat(8, 1fr); gap: .25rem }
.letters button { min-width: 0; padding: 0; font: 1.15rem var(--font-words) }
