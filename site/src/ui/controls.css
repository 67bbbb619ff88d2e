/* The whole of the help fits on a phone. */
@media (max-width: 30rem) {
  p { font-size: 0.9rem; }
}
