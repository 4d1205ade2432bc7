@import "stet/look";

@palette { color: #c8436b; gray: warm }

:root {
  --radius: 12px;
  --font-heading: "Iowan Old Style", "Palatino Linotype", Palatino, Georgia, serif;
  --paper: light-dark(#fbf5ee, #1d181c);
}

body { background: var(--paper) }
h1, h2, h3 { margin: 0 }

.app {
  display: grid;
  grid-template-rows: auto minmax(0, 1fr);
  gap: 0.75rem;
  height: 100dvh;
  min-height: 34rem;
  padding: 0.75rem 1.25rem 1rem;
}

.masthead { display: flex; align-items: center; gap: 0.75rem }
.masthead h1 { font-size: 1.6rem; font-weight: 600; white-space: nowrap }

main { display: grid; grid-template: minmax(0, 1fr) / minmax(0, 1fr) 22.5rem; gap: 1.25rem }
.scenery { display: grid; grid-template: minmax(0, 1fr) auto / minmax(0, 1fr); gap: 0.75rem }

@media (max-width: 56rem) {
  .app { height: auto; padding-inline: 0.75rem }
  .masthead h1 { font-size: 1.3rem }
  main { grid-template: auto / minmax(0, 1fr) }
  .scenery { grid-template-rows: min(100vw, 62svh) auto }
}
