header { grid-area: caption; position: relative; display: flex; align-items: center; justify-content: center; gap: 1rem; height: 2.75rem; padding: 0 0.6rem; }
strong { display: flex; align-items: center; gap: 0.4rem; white-space: nowrap; color: var(--primary-text); }
p { margin: 0; font-size: clamp(0.75rem, 1.4vw, 1.05rem); line-height: 1.15; }
.sundial { position: absolute; left: 0; bottom: 0; height: 2px; background: var(--primary); }
