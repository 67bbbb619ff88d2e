.easel { grid-area: easel; position: relative; overflow: hidden; background: #16211b; }
canvas { position: absolute; inset: 0; width: 100%; height: 100%; touch-action: none; -webkit-user-select: none; user-select: none; cursor: crosshair; outline-offset: -3px; }
.cross { position: absolute; display: flex; translate: -50% -50%; font-size: 2rem; color: #fff; filter: drop-shadow(0 0 1px #000) drop-shadow(0 0 1px #000); pointer-events: none; }
.no-gpu { position: absolute; inset: 45% 0 auto; text-align: center; }
