h2 { margin: 0; }
.batch-fields { display: grid; grid-template-columns: auto minmax(0, 3fr) minmax(0, 2fr); align-items: end; gap: 0.8rem; }
.batch-fields :global(.wings) { width: 2.8rem; height: 1.75rem; margin-bottom: 0.4rem; }
