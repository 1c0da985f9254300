.ant {
  pointer-events: none;
}

.front,
.belly {
  transition: transform 0.45s cubic-bezier(0.3, 1.6, 0.5, 1);
  animation: swell 0.45s cubic-bezier(0.3, 1.6, 0.5, 1);
}

@keyframes swell {
  from { transform: scale(0.4); }
}

.front { fill: #c9713a; }
.eye { fill: var(--ink); }
.belly circle { fill: url(#nectar); }
.full .belly circle { fill: url(#dark-nectar); }

path {
  fill: none;
  stroke-linecap: round;
  stroke-linejoin: round;
}

.limbs { stroke: #b8632f; stroke-width: 1.9; }
.plates { stroke: #7d3812; stroke-width: 2; opacity: 0.6; }
.shine { stroke: white; stroke-width: 2; opacity: 0.7; }

text {
  fill: var(--ink);
  font-weight: 700;
  text-anchor: middle;
}

/* A gradient inside `display: none` paints nothing. */
.gradients {
  position: absolute;
  width: 0;
  height: 0;
}

@media (prefers-reduced-motion: reduce) {
  .front,
  .belly {
    transition: none;
    animation: none;
  }
}
