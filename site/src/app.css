/* In a window that's too low for the sheet and the panel, the page scrolls. */
.studio {
  display: grid;
  grid-template:
    "top top" auto
    "notice notice" auto
    "desk side" 1fr
    / minmax(0, 1fr) auto;
  height: 100dvh;
}

main {
  grid-area: desk;
  display: grid;
  grid-template: 1fr auto / minmax(0, 1fr);
}

/* On an upright phone the panel goes under the sheet. It scrolls by itself, so that the score stays
   in view. */
@media (max-width: 559px), (max-width: 760px) and (min-height: 560px) {
  .studio {
    grid-template:
      "top" auto
      "notice" auto
      "desk" 3fr
      "side" minmax(11rem, 2fr)
      / minmax(0, 1fr);
  }
}
