/* The margin leaves room for half an initial at each end of the line, and for one above it. */
.spread { position: relative; min-width: 7rem; height: 1.25rem; margin: 1.25rem 0.75rem 0; background: linear-gradient(var(--border), var(--border)) center / 100% 1px no-repeat }
.spread-range { position: absolute; top: 50%; height: 0.25rem; translate: 0 -50%; background: var(--primary); opacity: 0.4 }
.now-line { position: absolute; inset-block: -0.25rem; border-left: 1px dashed var(--muted-foreground) }

.spread-dot, .legend i { width: 0.625rem; height: 0.625rem; border-radius: 50%; background: var(--primary); box-shadow: 0 0 0 1.5px var(--background) }
.spread-dot { position: absolute; z-index: 1; top: 50%; translate: -50% -50% }
.spread-dot.mine, .legend .mine { z-index: 3; background: var(--background); box-shadow: 0 0 0 2px var(--foreground) }
/* An initial goes above its dot, where it can't hide a neighbor's. */
.spread-dot :global(.avatar) { position: absolute; bottom: calc(100% + 0.1875rem); left: 50%; translate: -50%; width: 1.375rem; height: 1.375rem; font-size: 0.625rem }

.legend { display: flex; flex-wrap: wrap; gap: 0.25rem 1rem; max-width: none; font-size: 0.8125rem }
.legend span { display: flex; align-items: center; gap: 0.4rem }
.legend .dashed { width: 0; height: 0.875rem; border-left: 1px dashed; border-radius: 0; box-shadow: none; background: none }
