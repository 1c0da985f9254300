svg {
  position: absolute;
  inset: 0;
  z-index: -1;
  width: 100%;
  height: 100%;
  background: linear-gradient(#2c1d47, #6b2f55 45%, #d8693f 88%);
}
