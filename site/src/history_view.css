.history { max-width: 48rem }
.lines { display: grid; gap: 0.75rem; margin: 0; padding: 0; list-style: none }
.lines li { display: grid; grid-template-columns: auto minmax(0, 1fr); gap: 0.625rem; margin: 0 }
.lines :global(.avatar) { width: 1.5rem; height: 1.5rem; font-size: 0.625rem }
.lines p { margin: 0.125rem 0 0 }
.lines small { margin-inline-start: 0.5rem; white-space: nowrap }
.lines .said { width: fit-content; margin-top: 0.375rem; padding: 0.5rem 0.75rem; border-radius: 0.25rem 0.875rem 0.875rem; background: var(--secondary) }
.message-form { display: grid; grid-template-columns: minmax(0, 1fr) auto; align-items: start; gap: 0.5rem }
.message-form textarea { display: block; width: 100%; min-height: 0; margin-bottom: 0.25rem }
