small { color: var(--muted-foreground) }
.choices { display: flex; gap: 0.35rem }

.choice {
  position: relative;
  display: flex;
  flex: 1;
  align-items: center;
  justify-content: center;
  height: 2.5rem;
  border-radius: 2rem;
  background: var(--well);
}

/* The radio button covers its label unseen, so it takes the clicks and the keys as usual. */
.choice input { position: absolute; inset: 0; width: 100%; height: 100%; margin: 0; opacity: 0; cursor: pointer }
.choice:has(:checked) { box-shadow: inset 0 0 0 2px var(--foreground); font-weight: 700 }
.choice:has(:focus-visible) { outline: 2px solid var(--ring); outline-offset: 2px }
.variety { background: var(--petal); color: #3d1220; font-size: 0.8rem; text-transform: capitalize }
