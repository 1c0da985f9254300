/* The styles that keep the nest and the pad still. src/still_pad.stet says how that works. */

/* As the lists change, a browser would move the nest and the pad, either to hold the lists still or
   to make room for a scroll bar. */
html {
  overflow-anchor: none;
  overflow-y: scroll;
}

/* main takes up any spare room at the page's foot, so that the nest still has somewhere to stick. */
.page {
  display: flex;
  flex-direction: column;
}

.page > main {
  flex: 1;
}

/* On a wide screen, the nest stays in view as the lists scroll past it. */
.nest {
  position: sticky;
  top: 0.5rem;
}

/* A nest that's taller than the window sticks by its foot. Otherwise the end of the page would push
   it up, and it would drop again whenever the lists grew. */
@media (height <= 33rem) {
  .nest { align-self: end; top: auto; bottom: 1rem; }
}
