.ruler {
  grid-area: ruler;
  position: relative;
  height: 2.25rem;
  cursor: ew-resize;
  touch-action: none;
}

.ruler::before {
  content: "";
  position: absolute;
  inset: 0.55rem 0 auto;
  height: 4px;
  border-radius: 2px;
  background: var(--rule);
}

.mark {
  position: absolute;
  top: 1.15rem;
  translate: -50%;
  color: var(--faint);
  font-size: 0.75rem;
  white-space: nowrap;
}

.knob {
  position: absolute;
  top: calc(0.55rem - 5px);
  width: 14px;
  height: 14px;
  translate: -50%;
  border-radius: 50%;
  background: var(--ink);
  box-shadow: 0 0 10px #fff6;
}
