/* Each side has room for half of the longest flag. */
.sheet {
  display: grid;
  grid-template:
    ". lane" auto
    "octaves paper" 1fr
    ". ruler" auto
    / 2.5rem minmax(0, 1fr);
  padding: 0.75rem 2.5rem 0 0;
  user-select: none;
  -webkit-user-select: none;
}

.octaves { grid-area: octaves; position: relative; }

.octaves span {
  position: absolute;
  right: 0.6rem;
  translate: 0 -50%;
  color: var(--faint);
  font-size: 0.75rem;
  line-height: 1;  /* So C7 stays under a flag at the very start. */
}

/* Its least height, here and below, leaves room for the names of eight semitones. */
.paper {
  grid-area: paper;
  position: relative;
  min-height: 94px;
  cursor: crosshair;
  touch-action: none;
  background: radial-gradient(ellipse at 50% 45%, #1c2140, #11142a 75%);
}

.pin-names { position: absolute; inset: 0; z-index: 3; pointer-events: none; }

/* names.stet counts on this height, and on the 10px beside the line. */
.pin-name {
  position: absolute;
  max-width: calc(var(--name-width) - 2px);
  padding: 0 4px;
  translate: calc(10px + var(--column) * var(--name-width)) -50%;
  border-radius: 4px;
  background: #0c0e17d0;
  font-size: 11.2px;
  line-height: 14px;
  white-space: nowrap;
}

.pin-name.leftward { translate: calc((var(--column) + 1) * var(--name-width) - 10px - 100%) -50%; }

/* It reaches a little past the paper, as a note at the edge does. */
.written-line {
  position: absolute;
  inset-block: -5px;
  width: 24px;
  translate: -50%;
  border-radius: 6px;
  background: #ffffff0a;
  cursor: pointer;
}

.prompt {
  grid-area: paper;
  z-index: 2;
  display: grid;
  justify-items: center;
  pointer-events: none;
}

.next {
  align-self: start;
  display: flex;
  align-items: center;
  gap: 0.75rem;
  margin: 0.6rem;
  padding: 0.35rem 0.4rem 0.35rem 1rem;
  border: 1px solid var(--rule);
  border-radius: 2rem;
  background: var(--panel);
}

.next button { border-radius: 2rem; pointer-events: auto; }

.blank {
  align-self: center;
  padding: 1rem;
  color: var(--faint);
  font: italic 1.6rem var(--serif);
  text-align: center;
}

@media (max-width: 760px) {
  .sheet { grid-template-columns: 1.875rem minmax(0, 1fr); padding: 0.5rem 1.875rem 0 0; }
  .paper { min-height: 169px; }
  .octaves span { right: 0.3rem; font-size: 0.68rem; }
}
