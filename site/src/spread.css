/* The margin leaves room for half a dot at each end of the line. */
.spread { position: relative; min-width: 7rem; height: 2rem; margin-inline: 0.75rem; background: linear-gradient(var(--border), var(--border)) center / 100% 1px no-repeat }
.spread-range { position: absolute; top: 50%; height: 0.25rem; translate: 0 -50%; background: var(--primary); opacity: 0.4 }
.now-line { position: absolute; inset-block: -0.25rem; border-left: 1px dashed var(--muted-foreground) }

.spread-dot, .legend i { width: 0.625rem; height: 0.625rem; border-radius: 50%; background: var(--primary); box-shadow: 0 0 0 1.5px var(--background) }
.spread-dot { position: absolute; z-index: 1; top: 50%; translate: -50% -50% }
.spread-dot.mine, .legend .mine { z-index: 3; background: var(--background); box-shadow: 0 0 0 2px var(--foreground) }
.spread-dot.worst { z-index: 2; display: flex; width: auto; height: auto }
.spread-dot :global(.avatar) { width: 1.5rem; height: 1.5rem; font-size: 0.625rem }

.legend { display: flex; flex-wrap: wrap; gap: 0.25rem 1rem; max-width: none; font-size: 0.8125rem }
.legend span { display: flex; align-items: center; gap: 0.4rem }
.legend .dashed { width: 0; height: 0.875rem; border-left: 1px dashed; border-radius: 0; box-shadow: none; background: none }
