.board {
  display: block;
  width: 100%;
  max-height: var(--board-height);
  margin: auto;
  overflow: visible;
  user-select: none;
  touch-action: manipulation;
  -webkit-tap-highlight-color: transparent;
}

/* The smallest nests leave room for the example below them. */
.nursery { max-height: min(32rem, var(--board-height) - 6rem); }

@media (max-width: 54rem) {
  .nursery { max-height: max(15rem, 36dvh); }
}

line,
polygon {
  stroke-linecap: round;
  stroke-linejoin: round;
}

.walls { stroke: #85573a; }
.walls line { stroke-width: 24; }
.walls polygon { stroke-width: 17; }

.hollows { fill: var(--hollow); stroke: var(--hollow); }
.hollows line { stroke: #4a2d1a; stroke-width: 19; }
.hollows polygon { stroke-width: 12; }

.beams { stroke: #b07a24; stroke-width: 7; }
.beams .traced { stroke: var(--honey); stroke-width: 13; }

.crossing { --signpost-edge: var(--honey); }

.board:not(.solved) .clue.traced {
  --signpost-fill: var(--honey);
  filter: drop-shadow(0 0 9px var(--honey));
}

.clue,
.chamber {
  cursor: pointer;
  outline: none;
}

.rim { fill: none; stroke-width: 20; }
.floor { fill: currentColor; stroke: currentColor; stroke-width: 12; color: #1b0f09; }

.tinted .floor { color: #46300b; }

@media (hover: hover) {
  .chamber:hover .floor { color: #311d10; }
  .tinted:hover .floor { color: #53390d; }
}

.chamber.selected .rim { stroke: var(--honey); }
.chamber.selected:focus-visible .rim { stroke: #fff1d2; }
.chamber.selected .floor { color: #40250e; }

.chamber.in_reach .floor { color: #754c10; }
.chamber.plugged :global(.ant) { opacity: 0.45; }
.chamber.plugged .floor { color: #0d0705; }

/* Any larger, and the corner notes would cross the chamber's sloping walls. */
.note {
  fill: var(--pencil);
  font-size: 36px;
  font-weight: 600;
  text-anchor: middle;
}

/* On a wide screen, notes give way to the clues' totals. A phone on its side can be over 54rem
   wide, so up to 60rem the screen has to be tall too. */
@media (width > 60rem), (width > 54rem) and (height > 30rem) {
  .note { font-size: 25px; translate: 0 -4px; }
}

.solved .walls { stroke: var(--honey); }
.solved .beams { display: none; }
.solved .crossing { --signpost-edge: var(--hollow); }
.solved .chamber .floor { color: #4d300d; }

/* A ripple runs out from the middle of a solved nest. */
@media (prefers-reduced-motion: no-preference) {
  .solved :global(.ant) { animation: cheer 0.9s calc(var(--ring) * 0.14s) 2; }
}

@keyframes cheer {
  30% { scale: 1.2; rotate: -9deg; }
  60% { scale: 1; rotate: 6deg; }
}
