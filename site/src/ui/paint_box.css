.pot { flex-direction: column; gap: 0.15rem; width: min(3.3rem, 11.3vw); min-width: 0; height: auto; padding: 0.35rem 0 0.2rem; font-size: min(0.78rem, 3.1vw); }
.hand { width: 1.9rem; height: 1.9rem; padding: 0.2rem; }
.tip { flex: none; aspect-ratio: 1; border-radius: 50%; background: currentColor; }
.thin { width: 6px; }
.medium { width: 12px; }
.fat { width: 20px; }
