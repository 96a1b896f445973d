.heading { display: flex; align-items: center; gap: 0.5rem; margin: -0.25rem -0.4rem -0.4rem 0; }
.heading span { margin-right: auto; padding-top: 0.3rem; white-space: nowrap; }

.notes { display: flex; flex-wrap: wrap; gap: 0 0.8rem; margin: 0; padding: 0; list-style: none; }
.notes li { margin: 0; color: var(--gold); font: 1.1rem var(--serif); }
.notes small { color: var(--faint); font: 0.75rem var(--font-sans); }
.notes .missing { opacity: 0.55; }

.report { display: grid; align-content: start; gap: 0.35rem; min-height: 3lh; font-size: 0.82rem; }
.reason { color: var(--ink); }
