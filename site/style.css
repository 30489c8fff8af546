@import "stet/look";

/* The build works out the page's colors, for light and dark, from this one. */
@palette { color: #6246ea }

/* The frame, and layouts that several screens use */
.account-link { display: flex; align-items: center; gap: 0.5rem; color: inherit; text-decoration: none }
.account-link .wide-only { max-width: 10rem; overflow: hidden; text-overflow: ellipsis; white-space: nowrap }
.part { margin-top: 2.25rem }
.with-aside { display: grid; grid-template-columns: minmax(0, 1fr) 21rem; gap: 2rem; align-items: start }
@media (width < 60rem) { .with-aside { grid-template-columns: minmax(0, 1fr) } }
.short-form { max-width: 28rem }

/* Signing in */
.sign-in { width: 100%; max-width: 24rem; margin-inline: auto }
.signed-out { visibility: hidden }
.sign-in-again { width: 26rem; border: 0; background: none; box-shadow: none }
.sign-in-again[open] { display: grid; gap: 1rem }
.sign-in-again > .row { order: -1 }
.sign-in-again::backdrop { background: var(--background) }
fieldset[name=code] { display: contents }

/* Text that people typed keeps its line breaks, and can't push the page wider. */
.typed { white-space: pre-line }
.typed, hgroup, .alert, .quote, .comparison, .toast { overflow-wrap: anywhere }
dialog.editor { width: 30rem }

/* The report of a save to all may be long, and stays, so it keeps clear of a phone's links. */
.toast { max-height: 60dvh; overflow-y: auto; align-items: safe center }
@media (width < 48rem) { .toasts { --toasts-inset: auto 1rem 4.5rem auto } }

.faces { display: flex; flex-wrap: wrap; gap: 0.25rem }

/* A card's title is its link, which is stretched over the whole card. */
.group-cards { display: grid; grid-template-columns: repeat(auto-fill, minmax(min(19rem, 100%), 1fr)); gap: 1rem; padding: 0; list-style: none }
.group-card { position: relative; margin: 0 }
.group-card .advice { padding-top: 0.75rem; border-top: 1px solid var(--border) }
.group-card:hover { border-color: var(--primary) }
.group-card h2 a { color: inherit; text-decoration: none; overflow-wrap: anywhere }
.group-card h2 a::after { content: ""; position: absolute; inset: 0 }

/* A group's screens */
.centered { margin-inline: auto; width: 100% }
.group-nav { display: flex; gap: 0.25rem; padding: 0.25rem; border-radius: var(--radius); background: var(--secondary) }
.group-nav a { padding: 0.375rem 0.875rem; border-radius: calc(var(--radius) - 2px); color: var(--muted-foreground); font-weight: 500; text-decoration: none; white-space: nowrap }
.group-nav a:hover { color: var(--foreground) }
.group-nav a[aria-current] { background: var(--card); color: var(--foreground); box-shadow: 0 1px 2px #0002 }
.members li { align-items: center; gap: 0.75rem }
.invite-link { flex-wrap: nowrap }
.invite-link input { flex: 1; min-width: 0 }

/* Figures and the ranking */
.figures-screen { display: grid; grid-template-columns: 22rem minmax(0, 1fr); gap: 2rem; align-items: start }
.figure-fields { display: grid; grid-template-columns: 1fr 1fr; gap: 0.75rem; align-items: end }
.figure-fields label { overflow-wrap: anywhere }
.figures-screen form > .link { white-space: normal; overflow-wrap: anywhere; text-align: start }
.figures-screen .alert { margin: 0 }
.figures-screen .row[aria-busy=true] { opacity: 0.6 }
.figure { display: inline-block; padding: 0.1rem 0.4rem; border-radius: 0.375rem }
.figure.worst { background: var(--warning-soft); color: var(--warning); font-weight: 600 }
.figures-table th, .figures-table th * { white-space: normal; overflow-wrap: anywhere }
@media (width < 56rem) { .figures-screen { grid-template-columns: minmax(0, 1fr) } }
/* On a phone, where a row is a card, the drawing gets a line of its own. */
.ranking .spread-cell { order: 1; grid-column: 1 / -1; flex-basis: 100% }
.ranking .spread-cell::before { display: none }

/* A request and its offer */
.request-panel { background: linear-gradient(110deg, var(--selected), var(--card) 70%) }
.steps { display: grid; grid-template-columns: repeat(4, 1fr); gap: 0.375rem; margin: 0; padding: 0; list-style: none }
.steps li { margin: 0; color: var(--muted-foreground); font-size: 0.8125rem }
.steps li::before { content: ""; display: block; height: 0.3125rem; margin-bottom: 0.375rem; border-radius: 1rem; background: var(--accent) }
.steps .done::before { background: var(--primary) }
.steps [aria-current] { color: var(--primary-text); font-weight: 600 }
.steps [aria-current]::before { background: color-mix(in oklab, var(--primary) 40%, transparent) }
.next-step { display: flex; flex-wrap: wrap; align-items: center; gap: 0.75rem }
.next-step > hgroup { flex: 1 1 22rem; margin: 0 }
.confirm-home { max-width: 100%; height: auto; white-space: normal; overflow-wrap: anywhere }
.next-step h2 { font-size: 1.375rem }
.quote { margin: 0; padding-inline-start: 0.875rem; border-inline-start: 3px solid var(--primary) }
.quote blockquote { margin: 0; padding: 0; border: 0; color: inherit }
.quote figcaption { margin-top: 0.25rem; color: var(--muted-foreground); font-size: 0.8125rem }
.next-step > .quote { flex: 1 1 22rem }

.removals { display: block }
.removals > * { margin: 0 }
.capacity-note { display: grid; gap: 0.375rem; padding: 0.75rem; border: 1px dashed var(--input); border-radius: var(--radius); background: var(--muted) }
.capacity-note p { margin: 0 }
.two-lines { display: grid; min-width: 0 }
.two-lines > * { overflow: hidden; text-overflow: ellipsis; white-space: nowrap }

.contacts ul { display: grid; grid-template-columns: repeat(auto-fill, minmax(min(16rem, 100%), 1fr)); gap: 0.75rem; margin: 0; padding: 0; list-style: none }
.contacts li { margin: 0; align-content: start }
.contacts li > * { white-space: normal; overflow-wrap: anywhere }

.consents { display: grid; grid-template-columns: repeat(auto-fill, minmax(min(19rem, 100%), 1fr)); gap: 0.625rem; margin: 0; padding: 0; list-style: none }
.consents li { display: flex; align-items: center; gap: 0.625rem; max-width: 100%; margin: 0; padding: 0.5rem 0.75rem; border: 1px solid var(--border); border-radius: var(--radius); background: var(--card) }
.consents .badge { flex: none; margin-inline-start: auto }
