.ranked-name { display: flex; align-items: center; gap: 0.625rem; font-weight: 500 }
.place { display: grid; flex: none; place-items: center; width: 1.625rem; height: 1.625rem; border-radius: 0.5rem; background: var(--secondary); font-size: 0.8125rem; font-weight: 600 }
.place.first { background: var(--primary); color: var(--primary-foreground) }

.unranked { padding: 0.75rem 1rem; border-radius: var(--radius); background: var(--muted) }
.unranked h3 { margin: 0 0 0.25rem; color: var(--muted-foreground); font-size: 0.8125rem }
.unranked ul { display: grid; gap: 0.25rem; margin: 0; padding: 0; list-style: none }
.ranked-name button { flex: 0 1 auto; min-width: 0; text-align: start }
.ranked-name .badge { flex: none }
