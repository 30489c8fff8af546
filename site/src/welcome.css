.welcome { display: grid; grid-template-columns: 1.15fr 1fr; min-height: 100dvh }
.pitch, .entrance { align-content: center; justify-content: center; padding: clamp(1.25rem, 6vw, 5rem) }
.pitch { --gap: 1.5rem; background: radial-gradient(60rem 40rem at 0 0, #6246ea, transparent), #1a1240; color: #fff }
.name { display: flex; align-items: center; gap: 0.5rem; font-size: 1.125rem; font-weight: 600 }
h1 { max-width: 14em; font-size: clamp(1.875rem, 4vw, 3.25rem); line-height: 1.08 }
ol { display: grid; gap: 1rem; max-width: 30rem; margin: 0; padding: 0; font-size: 1.0625rem; list-style: none; counter-reset: step }
li { display: flex; gap: 0.875rem; margin: 0; counter-increment: step }
li::before { content: counter(step); display: grid; flex: none; place-items: center; width: 1.75rem; height: 1.75rem; border-radius: 0.5rem; background: #ffffff2b; font-weight: 600 }
@media (width < 52rem) {
  .welcome { grid-template-columns: 1fr; align-content: start }
  ol { font-size: 0.9375rem }
}
