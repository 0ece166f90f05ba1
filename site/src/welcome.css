.welcome {
  display: grid; grid-template-columns: repeat(auto-fit, minmax(min(22rem, 100%), 1fr)); gap: 2.5rem;
  align-content: center; align-items: center; max-width: 62rem; min-height: 92dvh; margin-inline: auto; padding: 1.5rem;
}
h1 { font-size: clamp(2.2rem, 5vw, 3.6rem); line-height: 1.05 }
p { font-size: 1.1rem }
ul { margin: 0; padding: 0 }
li { display: grid; grid-template-columns: 5.5rem 7rem auto; align-items: baseline; margin: 0 }
i { padding-block: .3rem; font: italic 1.35rem var(--font-words) }
i + i { padding-inline-start: 1rem; border-inline-start: 3px solid var(--line) }
