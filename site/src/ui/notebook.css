.pages { display: grid; grid-template-columns: minmax(0, 1fr); gap: 1rem; font-size: 0.875rem; }
h1 { margin: 0; font-size: 1.35rem; }
h2 { margin: 0 0 0.3rem; font-size: 1rem; }

.sum { display: grid; grid-template-columns: repeat(4, 1fr); gap: 0; margin: 0; text-align: center; }
.sum div { position: relative; display: flex; flex-direction: column-reverse; }
.sum div + div::before { content: "+"; position: absolute; top: 0.15rem; left: -0.3em; opacity: 0.6; }
.sum div:last-child::before { content: "="; }
.sum dd { margin: 0; font-size: 1.05rem; font-weight: 700; font-variant-numeric: tabular-nums; color: var(--primary-text); }
.sum dt { font-size: 0.78rem; }

.kinds :global(td), .kinds :global(th) { height: auto; min-width: 0; padding: 0.2rem 0.3rem; white-space: nowrap; }

.hunter { display: grid; grid-template-columns: 5rem 1fr auto; align-items: center; width: 100%; padding: 0.25rem 0.4rem; border-radius: 6px; text-align: left; }
.hunter:hover { background: #fff1; }
.catches { display: flex; gap: 2px; }
.catches :global(:nth-child(2)) { scale: 0.85; }
.catches :global(:nth-child(3)) { scale: 0.7; }
.catches :global(:nth-child(4)) { scale: 0.55; }
