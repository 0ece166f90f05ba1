@media (width >= 48rem) { main.word-list { max-width: 96rem; margin-inline: auto; padding-inline: 1.25rem } }
