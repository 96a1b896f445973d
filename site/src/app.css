.studio {
  display: grid;
  grid-template:
    "top top" auto
    "notice notice" auto
    "desk side" minmax(0, 1fr)
    / minmax(0, 1fr) auto;
  height: 100dvh;
  min-height: 30rem;
}

main {
  grid-area: desk;
  display: grid;
  grid-template: minmax(0, 1fr) auto / minmax(0, 1fr);
}
