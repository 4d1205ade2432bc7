.controls { display: flex; align-items: center; gap: 0.75rem }
button { flex: none; min-width: 6.2rem }
input { flex: 1; min-width: 0 }
.date { width: 6rem; font-size: 0.85rem; font-variant-numeric: tabular-nums; color: var(--muted-foreground) }
