.example {
  display: block;
  width: min(100%, var(--example-width, 22rem));
  margin: 0 auto;
}

line { stroke-linecap: round; stroke-width: 76; }
.wall { stroke: var(--wall); stroke-width: 81; }
.hollow { stroke: var(--hollow); }
.lit { stroke: #4d300d; }
.behind { opacity: 0.45; }

text {
  fill: var(--faint);
  font-size: 22px;
  text-anchor: middle;
}

.addition {
  fill: var(--honey);
  font-weight: 700;
}
