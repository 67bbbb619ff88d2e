.trial-card { grid-area: easel; z-index: 1; place-self: start center; max-width: calc(100% - 1rem); margin: 0.5rem; border-radius: 12px; background: var(--background); box-shadow: 0 2px 12px #0008; }
p { margin: 0; }

.under-way { display: flex; align-items: center; gap: 0.6rem; padding: 0.3rem 0.3rem 0.3rem 0.7rem; font-size: 0.875rem; }
