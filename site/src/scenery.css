svg {
  position: absolute;
  inset: auto 0 0;
  z-index: -1;
  width: 100%;
  height: 100%;
}

/* On a phone the desert is further off, which keeps it clear of the title and the buttons. */
@media (max-width: 54rem) {
  svg { height: 1.25rem; }
}
