.ranking-view { display: grid; grid-template-columns: minmax(0, 1fr) 21rem; gap: 2rem; align-items: start }
@media (width < 60rem) { .ranking-view { grid-template-columns: minmax(0, 1fr) } }

.ranked-name { display: flex; align-items: center; gap: 0.625rem; font-weight: 500 }
.place { display: grid; flex: none; place-items: center; width: 1.625rem; height: 1.625rem; border-radius: 0.5rem; background: var(--secondary); font-size: 0.8125rem; font-weight: 600 }
.place.first { background: var(--primary); color: var(--primary-foreground) }

/* The margin leaves room for half a dot at each end of the line. */
.spread { position: relative; min-width: 9rem; height: 2rem; margin-inline: 0.75rem; background: linear-gradient(var(--border), var(--border)) center / 100% 1px no-repeat }
.spread-range { position: absolute; top: 50%; height: 0.375rem; translate: 0 -50%; border-radius: 1rem; background: var(--primary); opacity: 0.45 }
.spread-dot { position: absolute; z-index: 1; top: 50%; display: flex; margin-inline-start: -0.75rem; translate: 0 -50% }
.spread-dot :global(.avatar) { width: 1.5rem; height: 1.5rem; font-size: 0.625rem; box-shadow: 0 0 0 2px var(--background) }

.unranked { display: grid; gap: 0.375rem; margin: 0; padding: 0; list-style: none }
