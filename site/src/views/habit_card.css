.habit {
  display: grid;
  grid-template-columns: minmax(0, 1fr) auto;
  gap: 0.5rem 0.75rem;
  padding: 0.7rem 0.85rem;
  border: 1px solid var(--border);
  border-radius: 16px;
  background: var(--card);
}

h3 { font-size: 1.15rem; font-weight: 600; overflow-wrap: anywhere }
p { display: flex; flex-wrap: wrap; gap: 0 0.6rem; margin: 0; font-size: 0.82rem; color: var(--muted-foreground) }
.name { display: flex; align-items: center; gap: 0.15rem; font: inherit; text-align: start; white-space: normal }
.name:hover { color: var(--primary-text) }
.name :global(svg) { color: var(--muted-foreground) }
.about { align-self: center }
.eased { color: var(--rest-text) }
.fans { color: var(--fan-text); font-weight: 600 }

.today {
  grid-area: 1 / 2;
  align-self: center;
  display: grid;
  place-content: center;
  justify-items: center;
  gap: 0.1rem;
  width: 3.9rem;
  height: 3.9rem;
  border: 2px dashed var(--edge);
  border-radius: 50%;
  font-size: 0.72rem;
  font-weight: 600;
  transition: background 0.25s, scale 0.25s;
}

.habit:has(.week:not(.with-yesterday)) .today { grid-row-end: 3 }
.today :global(svg) { width: 1.4rem; height: 1.4rem; transition: rotate 0.6s }
.today:hover { scale: 1.06 }
.today[aria-pressed="true"] { border-style: solid; background: var(--petal); color: #3d1220 }
.today[aria-pressed="true"] :global(svg) { rotate: 1turn }

.week { display: grid; grid-template-columns: repeat(7, minmax(0, 2.1rem)); gap: 0.2rem }
.week :global(.day) { font-size: 0.66rem }
.with-yesterday { grid-column: 1 / -1; grid-template-columns: 4rem repeat(7, minmax(0, 2.1rem)) }
.with-yesterday :global(.day:first-child) { max-width: none; aspect-ratio: auto; border-radius: 2rem }

.endless-rest { grid-column: 1 / -1; display: flex; align-items: center; flex-wrap: wrap; gap: 0.35rem 0.5rem; font-size: 0.82rem; color: var(--rest-text) }
.endless-rest span { flex-basis: 100% }
.endless-rest button { flex: none }
