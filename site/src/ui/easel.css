.easel { grid-area: easel; position: relative; overflow: hidden; background: #16211b; }
canvas { position: absolute; inset: 0; width: 100%; height: 100%; touch-action: none; -webkit-user-select: none; user-select: none; cursor: crosshair; outline-offset: -3px; }
.no-gpu { position: absolute; inset: 45% 0 auto; text-align: center; }
