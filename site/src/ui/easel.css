.easel { grid-area: easel; position: relative; overflow: hidden; background: #16211b; }
canvas { position: absolute; inset: 0; width: 100%; height: 100%; touch-action: none; -webkit-user-select: none; user-select: none; cursor: crosshair; outline-offset: -3px; }
.cross { position: absolute; display: flex; translate: -50% -50%; font-size: 2rem; color: #fff; filter: drop-shadow(0 0 1px #000) drop-shadow(0 0 1px #000); pointer-events: none; }
.no-gpu { position: absolute; inset: 45% 0 auto; text-align: center; }

.found {
  position: absolute;
  left: clamp(6rem, var(--x), 100% - 6rem);
  top: clamp(3rem, var(--y), 100% - 2rem);
  z-index: 2;
  translate: -50% -50%;
  margin: 0;
  padding: 0.2rem 0.9rem;
  border-radius: 2rem;
  font: 700 1.5rem var(--font-heading);
  white-space: nowrap;
  color: #2a1c08;
  background: #fff6dc;
  box-shadow: 0 2px 12px #0008;
  pointer-events: none;
  animation: pop 0.3s ease-out;
}

@keyframes pop {
  from { scale: 0.3; }
  70% { scale: 1.15; }
}
