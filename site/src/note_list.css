.notes { margin: 0 -0.4rem 0 0; padding: 0; list-style: none; }
.notes li { display: flex; align-items: center; margin: 0; }

.adder { display: grid; grid-template-columns: 1fr 1fr; gap: 0.5rem; }
.hint { font-size: 0.82rem; }

/* A mouse needs less room than a finger, and eight rows have to fit. */
@media (pointer: fine) {
  .notes button { height: 1.6rem; min-height: 0; }
}
