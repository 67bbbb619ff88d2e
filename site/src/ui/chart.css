h2 { margin: 0 0 0.4rem; font-size: 1rem; }
svg { display: block; width: 100%; height: clamp(5rem, 100dvh - 40rem, 12rem); border-radius: 6px; }
small { display: flex; justify-content: space-between; }
