.heading { display: flex; align-items: center; gap: 0.5rem; margin: -0.25rem -0.4rem -0.4rem 0; }
.heading span { margin-right: auto; padding-top: 0.3rem; white-space: nowrap; }

.notes { display: flex; flex-wrap: wrap; gap: 0 0.8rem; margin: 0; padding: 0; list-style: none; }
.notes li { margin: 0; color: var(--gold); font: 1.1rem var(--serif); }
.notes small { color: var(--faint); font: 0.75rem var(--font-sans); }
.notes .missing { opacity: 0.55; }

fieldset { min-width: 0; margin: 0; padding: 0; border: 0; }
legend { margin-bottom: 0.35rem; padding: 0; font-size: inherit; font-weight: 500; }

.players { display: grid; grid-template-columns: repeat(4, minmax(0, 1fr)); gap: 3px; }

.players button {
  min-height: 1.9rem;
  padding: 0;
  border-radius: 5px;
  background: #ffffff0d;
  color: var(--faint);
  font-size: 0.82rem;
  text-align: center;
  text-decoration: line-through;
}

.players button[aria-pressed="true"] { background: var(--silk); color: var(--night); text-decoration: none; }

.report { display: grid; align-content: start; gap: 0.35rem; min-height: 3lh; font-size: 0.82rem; }
.reason { color: var(--ink); }
