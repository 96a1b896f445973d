.studio {
  display: grid;
  grid-template:
    "top top" auto
    "notice notice" auto
    "desk side" minmax(0, 1fr)
    / minmax(0, 1fr) auto;
  height: 100dvh;
  min-height: 20rem;
}

main {
  grid-area: desk;
  display: grid;
  grid-template: minmax(0, 1fr) auto / minmax(0, 1fr);
}

/* On a phone the panel goes under the sheet, and scrolls by itself so that the score stays in view. */
@media (max-width: 760px) {
  .studio {
    grid-template:
      "top" auto
      "notice" auto
      "desk" minmax(19rem, 3fr)
      "side" minmax(0, 2fr)
      / minmax(0, 1fr);
  }
}
