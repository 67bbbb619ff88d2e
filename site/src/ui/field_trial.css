.trial-card { grid-area: easel; z-index: 1; place-self: start center; max-width: calc(100% - 1rem); margin: 0.5rem; border-radius: 12px; background: var(--background); box-shadow: 0 2px 12px #0008; }
p { margin: 0; }

.under-way { display: flex; align-items: center; gap: 0.6rem; padding: 0.3rem 0.3rem 0.3rem 0.7rem; font-size: 0.875rem; }

.result { place-self: center; display: grid; gap: 1rem; width: 25rem; max-height: calc(100% - 1rem); padding: 1rem; overflow-y: auto; outline: none; }
h2 { margin: 0 0 0.3rem; font-size: 1.35rem; color: var(--primary-text); }
.guess, .remark { color: var(--foreground); }
.score { display: grid; grid-template-columns: 1fr auto; gap: 0.3rem; }
progress, .score small { grid-column: 1 / -1; width: 100%; }
progress { height: 0.9rem; }
progress::-webkit-progress-bar, progress::-webkit-progress-value { height: 0.9rem; }
footer { display: flex; flex-wrap: wrap; align-items: center; justify-content: end; gap: 0.5rem; }
footer small { margin-right: auto; }

/* A short window puts the guess and the remark last, where they may have to be scrolled to. */
@media (max-height: 38rem) {
  .result { display: flex; flex-wrap: wrap; align-items: center; gap: 0.3rem 1rem; width: 42rem; padding: 0.5rem 0.8rem; }
  hgroup { display: contents; }
  h2 { flex: 1; margin: 0; font-size: 1.15rem; white-space: nowrap; }
  .score { order: 2; flex: 1 1 max(40%, 15rem); align-self: start; }
  footer { order: 3; flex: auto; }
  .guess, .remark { order: 4; }
}

/* Held sideways, a phone has room for the buttons beside the headline. */
@media (max-height: 38rem) and (min-width: 35rem) {
  footer { order: 1; flex: none; }
}
