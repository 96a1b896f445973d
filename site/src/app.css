/* In a window that's too low for the sheet and the panel, the page scrolls. */
.studio {
  display: grid;
  grid-template:
    "top top" auto
    "notice notice" auto
    "desk side" 1fr
    / minmax(0, 1fr) auto;
  height: 100dvh;
}

main {
  grid-area: desk;
  display: grid;
  grid-template: 1fr auto / minmax(0, 1fr);
}

.studio > :global(aside) { grid-area: side; width: 18.5rem; border-left: 1px solid var(--rule); }

/* Toasts go over the foot of the paper, where they hide no controls. */
.studio :global(.toasts) { --toasts-inset: auto auto 7rem 3.5rem; }

@media (max-width: 760px) {
  .studio > :global(aside) { width: 16rem; }
}

/* On an upright phone the panel goes under the sheet. It scrolls by itself, so that the score stays
   in view. */
@media (max-width: 559px), (max-width: 760px) and (min-height: 560px) {
  .studio {
    grid-template:
      "top" auto
      "notice" auto
      "desk" 3fr
      "side" minmax(11rem, 2fr)
      / minmax(0, 1fr);
  }

  .studio > :global(aside) { width: auto; border-top: 1px solid var(--rule); border-left: 0; }
  .studio :global(.toasts) { --toasts-inset: auto 1rem 1rem auto; }
}
