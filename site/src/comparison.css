.outcomes { display: grid; gap: 0.875rem; margin: 0; padding: 0; list-style: none }
.outcomes li { display: grid; grid-template-columns: auto minmax(0, 1fr) 7.5rem; align-items: center; column-gap: 0.625rem; margin: 0 }
.outcomes li > :global(.avatar) { grid-row: span 2 }
.outcomes li > span:not(.avatar) { text-align: end }
.outcomes small { grid-column: 2; text-align: start }
.change { font-size: 0.875rem; font-weight: 600 }
.change-track { position: relative; height: 0.5rem; border-radius: 1rem; background: linear-gradient(var(--input), var(--input)) center / 1px 100% no-repeat var(--secondary) }
.change-bar { position: absolute; inset-block: 0; left: 50%; min-width: 2px; border-radius: 0 1rem 1rem 0; background: var(--destructive) }
.change-bar.gain { right: 50%; left: auto; border-radius: 1rem 0 0 1rem; background: var(--success-mark) }
