.cross { position: absolute; display: flex; translate: -50% -50%; font-size: 2rem; color: #fff; filter: drop-shadow(0 0 1px #000) drop-shadow(0 0 1px #000); pointer-events: none; }
