/* The button is larger than its dot, so that a finger can find it. */
.grip {
  position: absolute;
  z-index: 1;
  display: grid;
  place-items: center;
  width: 2.2rem;
  height: 2.2rem;
  padding: 0;
  translate: -50% -50%;
  border-radius: 50%;
  background: none;
  cursor: grab;
  touch-action: none;
}

.grip::before {
  content: "";
  position: absolute;
  inset: 0.62rem;
  z-index: -1;
  border: 2px solid;
  border-radius: 50%;
  background: var(--night);
  transition: scale 0.12s;
}

.grip:hover::before { scale: 1.25; }
.grip.whole { z-index: 0; }
.grip.whole::before { inset: 0.2rem; border-width: 1px; }
