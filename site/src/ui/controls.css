/* The whole of the help fits on a phone. */
@media (max-width: 30rem) {
  p { font-size: 0.9rem; }
}

/* Its button has the focus, so unless that's always in sight, the help opens scrolled down to it.
   It reaches over the dialog's padding, and the words fade as they pass behind it. */
.way-out { position: sticky; bottom: -1.5rem; margin: -1rem -1.5rem -1.5rem; padding: 1.5rem; background: inherit; mask-image: linear-gradient(transparent, #000 1.2rem); }
