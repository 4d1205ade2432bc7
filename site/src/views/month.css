.month { display: grid; gap: 0.15rem; padding: 0.5rem 0.6rem 0.6rem; border: 1px solid var(--border); border-radius: 16px; background: var(--card) }
.turner { display: flex; align-items: center; justify-content: space-between }
h3 { font-size: 1.05rem; font-weight: 600 }

.week {
  display: grid;
  grid-template-columns: repeat(7, minmax(0, 1fr)) 4.4rem;
  gap: 0.2rem;
  place-items: center;
  padding: 0.12rem 0.2rem;
  border-radius: 2rem;
}

.names { font-size: 0.7rem; color: var(--muted-foreground) }
.resting { background: light-dark(#ebe9fb, #2f2c55) }
.pointed { box-shadow: 0 0 0 1.5px var(--edge) }
.rest { gap: 0.2rem; padding-inline: 0.45rem; border-radius: 2rem; font-size: 0.75rem }
.rest[aria-pressed="true"] { background: #4f4a9e; color: #ffeab0 }
.verdict { display: flex; justify-content: center; min-width: 3rem; min-height: 1.6rem; border-radius: 2rem }
