@import "stet/look";
@import "./still_pad.css";

@palette { color: #f5ab2c; gray: warm }

:root {
  --font-heading: "Iowan Old Style", "Palatino Linotype", Palatino, Georgia, serif;
  --radius: 10px;
  --soil: #3a2318;
  --deep-soil: #24150f;
  --hollow: #160c08;
  --wall: #5d3a26;
  --sand: #ecd9b8;
  --faint: #bfa488;
  --ink: #2c1405;
  --honey: #ffc247;
  --leaf: #a9d18a;
  --alarm: #ff8672;
  --pencil: #b9dcf2;
}

html {
  scrollbar-color: var(--wall) var(--deep-soil);

  /* src/scrolling.stet goes by whole pixels, which could cut the edge off a message. */
  scroll-padding-block: 1px;
}

body {
  background: var(--deep-soil);
}

button {
  touch-action: manipulation;
}

dialog {
  border: 1px solid var(--wall);
  background: var(--deep-soil);
  color: var(--sand);
}
