.notes { margin: 0 -0.4rem 0 0; padding: 0; list-style: none; }
.notes li { display: flex; align-items: center; margin: 0; }
.notes span { margin-right: auto; color: var(--gold); font: 1.1rem var(--serif); }
.notes small { color: var(--faint); font: 0.75rem var(--font-sans); }
.notes .missing { opacity: 0.55; }

.adder { display: grid; grid-template-columns: 1fr 1fr; gap: 0.5rem; }
.hint { font-size: 0.82rem; }

/* A mouse needs less room than a finger, and eight rows have to fit. */
@media (pointer: fine) {
  .notes button { height: 1.6rem; min-height: 0; }
}
