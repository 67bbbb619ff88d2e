.found {
  position: absolute;
  left: clamp(6rem, var(--x), 100% - 6rem);
  top: clamp(3rem, var(--y), 100% - 2rem);
  z-index: 2;
  translate: -50% -50%;
  margin: 0;
  padding: 0.2rem 0.9rem;
  border-radius: 2rem;
  font: 700 1.5rem var(--font-heading);
  white-space: nowrap;
  color: #2a1c08;
  background: #fff6dc;
  box-shadow: 0 2px 12px #0008;
  pointer-events: none;
  animation: pop 0.3s ease-out;
}

@keyframes pop {
  from { scale: 0.3; }
  70% { scale: 1.15; }
}
