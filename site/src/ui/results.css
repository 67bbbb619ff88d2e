.results { display: grid; gap: 0.6rem; margin: 0; padding: 0; list-style: none; }
li { display: grid; grid-template-columns: 54px minmax(0, 1fr); align-items: center; gap: 0.6rem; margin: 0; font-size: 0.8rem; }
svg { border-radius: 4px; box-shadow: 0 0 0 1px #fff4; }
p { display: flex; align-items: baseline; justify-content: space-between; gap: 0.3rem; margin: 0; white-space: nowrap; }
