.tools { display: flex; gap: 0.25rem }
#back { margin-right: auto }
.figures { display: grid; grid-template-columns: repeat(4, 1fr); margin: 0; text-align: center }
.figures div { display: flex; flex-direction: column-reverse }
dt { font-size: 0.75rem; color: var(--muted-foreground) }
dd { margin: 0; font: 600 1.5rem / 1.2 var(--font-heading) }
.planted { margin: 0; text-align: center; font-size: 0.8rem; color: var(--muted-foreground) }
