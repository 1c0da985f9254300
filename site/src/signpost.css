path {
  fill: var(--signpost-fill, var(--sand));
  stroke: var(--signpost-edge, var(--hollow));
  stroke-width: 3;
  stroke-linejoin: round;
  transition: fill 0.2s;
}

text {
  fill: var(--ink);
  font-size: 27px;
  font-weight: 700;
  text-anchor: middle;
}

/* The three states differ in more than hue, for those who can't tell red from green. */
.met path { fill: #35462a; }
.met text { fill: var(--leaf); }
.broken path { fill: #cf3422; stroke: white; stroke-dasharray: 5 4; }
.broken text { fill: white; }
