.controls {
  display: flex;
  align-items: center;
  gap: 0.4rem;
  padding: 0.5rem 2.5rem 0.75rem;
}

.play {
  width: 7rem;
  height: 2.75rem;
  border-radius: 2rem;
  background: var(--gold);
  color: var(--night);
  font-size: 1.05rem;
}

.clock {
  min-width: 6.5rem;
  margin-left: 0.4rem;
  color: var(--faint);
  font-variant-numeric: tabular-nums;
  white-space: nowrap;
}

.volume {
  display: flex;
  align-items: center;
  gap: 0.5rem;
  width: 8rem;
  margin-left: auto;
  color: var(--faint);
}

.volume input { min-width: 0; }

/* A phone has its own keys for the volume. */
@media (max-width: 760px) {
  .controls { gap: 0.25rem; padding: 0.25rem 1rem 0.5rem; }
  .play { width: auto; min-width: 0; flex: 0 1 7rem; }
  .volume { display: none; }
  .clock { min-width: auto; margin-left: auto; text-align: right; }
}
