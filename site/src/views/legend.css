.legend { margin-top: auto; padding-inline: 0.3rem }
.legend h2 { font-size: 1rem }
ul { display: grid; gap: 0.1rem; margin: 0.3rem 0 0; padding: 0; list-style: none }
li { display: flex; align-items: center; gap: 0.55rem; font-size: 0.8rem; line-height: 1.25; color: var(--muted-foreground) }
strong { color: var(--foreground); font-weight: 600 }
