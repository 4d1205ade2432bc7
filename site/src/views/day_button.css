.day {
  position: relative;
  display: grid;
  place-items: center;
  width: 100%;
  max-width: 2.1rem;
  aspect-ratio: 1;
  border-radius: 50%;
  font-size: 0.8rem;
  font-variant-numeric: tabular-nums;
  background: var(--well);
  transition: background 0.2s, scale 0.2s;
}

.day:enabled:hover { scale: 1.1 }
.day:disabled { background: none; color: var(--muted-foreground); opacity: 0.55 }
.day.rest-day { background: light-dark(#dcd9f8, #423d78); color: var(--rest-text); opacity: 1 }
.day :global(svg) { position: absolute; inset: -0.15rem -0.1rem auto auto; width: 0.7rem; height: 0.7rem; color: var(--rest-text); fill: currentColor }
.day.done { background: var(--petal); color: #3d1220; font-weight: 600; box-shadow: inset 0 0 0 1px var(--edge) }
.day[aria-current="date"] { box-shadow: inset 0 0 0 2px var(--foreground) }
