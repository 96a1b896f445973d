span { margin-right: auto; color: var(--gold); font: 1.1rem var(--serif); }
small { color: var(--faint); font: 0.75rem var(--font-sans); }
.missing { opacity: 0.55; }
