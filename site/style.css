@import "stet/look";

@palette { color: #c8436b; gray: warm }

:root {
  --radius: 12px;
  --font-heading: "Iowan Old Style", "Palatino Linotype", Palatino, Georgia, serif;
  --paper: light-dark(#fbf5ee, #171315);
  --card: light-dark(#fff, #241e22);
  --well: light-dark(#f4ece4, #352d33);
  --fan-text: light-dark(#0b756e, #5fd6cb);
  --rest-text: light-dark(#4f4a9e, #bdb8ff);
}

body { background: var(--paper) }
h1, h2, h3 { margin: 0; font-family: var(--font-heading); font-weight: 600 }

.app {
  display: grid;
  grid-template-rows: auto minmax(0, 1fr);
  gap: 0.75rem;
  height: 100dvh;
  min-height: 34rem;
  padding: 0.75rem 1.25rem 1rem;
}

.masthead { display: flex; align-items: center; gap: 0.75rem }
.masthead h1 { margin-right: auto; font-size: 1.6rem; font-weight: 600; white-space: nowrap }

main { display: grid; grid-template: minmax(0, 1fr) / minmax(0, 1fr) 22.5rem; gap: 1.25rem }
.scenery { display: grid; grid-template: minmax(0, 1fr) auto / minmax(0, 1fr); gap: 0.75rem }

.panel { display: flex; flex-direction: column; gap: 0.75rem; overflow-y: auto; margin: -4px; padding: 4px }
.bar { display: flex; flex-wrap: wrap; align-items: center; justify-content: space-between; gap: 0.4rem }
.bar h2 { font-size: 1.15rem }
.welcome { padding: 0.65rem 0.85rem; border-radius: 16px; background: light-dark(#fde6e4, #3d242d); font-size: 0.85rem }
.welcome p { margin: 0 }
dialog h2 { font-size: 1.4rem; overflow-wrap: anywhere }
#toasts { overflow-wrap: anywhere }
.confirm h2 { margin-bottom: 0.5rem }
.emblem { flex: none; width: 1.6rem; height: 1.6rem }
.cards { display: grid; gap: 0.6rem; margin: 0; padding: 0; list-style: none }

@media (max-width: 56rem) {
  .app { height: auto; padding-inline: 0.75rem }
  .masthead h1 { font-size: 1.3rem }
  main { grid-template: auto / minmax(0, 1fr) }
  .scenery { grid-template-rows: min(100vw, 62svh) auto }
}
