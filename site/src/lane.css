.lane {
  grid-area: lane;
  position: relative;
  height: 3.625rem;
  border-radius: 8px 8px 0 0;
  background: #171b2e;
  cursor: copy;
  touch-action: none;
}

.lane:hover { background: #1d2239; }

p {
  margin: 0;
  color: var(--faint);
  font: italic 1rem / 3.625rem var(--serif);
  text-align: center;
}

/* A flag flies clear of the top of the paper, where there may be a note. */
.flag {
  position: absolute;
  bottom: 0.5rem;
  width: auto;
  min-width: 1.75rem;
  height: 1.5rem;
  padding: 0 0.5rem;
  translate: -50%;
  border: 1px solid #ffffff40;
  border-radius: 1rem;
  background: #232941;
  font: 0.95rem / 1 var(--serif);
  text-align: center;
  white-space: nowrap;
  cursor: ew-resize;
}

.flag.raised { bottom: 2rem; }

.flag.raised::after {
  content: "";
  position: absolute;
  inset: 100% auto auto 50%;
  height: 2rem;
  border-left: 1px solid #ffffff40;
}

/* A Tutti's flag differs in shape and weight, so that it doesn't rely on its color. */
.flag.tutti {
  padding: 0 0.3rem;
  border: 4px double var(--gold);
  border-radius: 0;
  color: var(--gold);
  font-weight: 700;
}

.flag:hover { border-color: var(--ink); }
.flag[aria-pressed="true"] { z-index: 1; background: var(--ink); color: var(--night); }
.flag.tutti[aria-pressed="true"] { background: var(--gold) padding-box; }

@media (max-width: 760px) {
  .flag { padding: 0 0.3rem; font-size: 0.8rem; }
  .flag.tutti { padding: 0 0.05rem; }
}
