/* app.css gives it its place, its width and its border. */
aside {
  display: flex;
  flex-direction: column;
  overflow-y: auto;
  background: var(--panel);
}

section {
  display: grid;
  align-content: start;
  gap: 0.6rem;
  padding: 0.75rem 1rem;
}

section + section { border-top: 1px solid var(--rule); }

.selected { flex: 1; outline: none; }

section :global(h2) { margin: 0; font: 1.45rem / 1.3 var(--serif); }
section :global(p) { margin: 0; }

.adders { display: grid; grid-auto-flow: column; grid-auto-columns: 1fr; gap: 0.5rem; }

.fans { display: flex; flex-wrap: wrap; gap: 0.3rem; }
.fans:empty { display: none; }

.fans button {
  display: flex;
  align-items: center;
  gap: 0.35rem;
  padding: 0.2rem 0.55rem;
  border: 1px solid transparent;
  border-radius: 1rem;
  background: #ffffff0d;
  font-size: 0.82rem;
}

.fans button::before {
  content: "";
  width: 0.5rem;
  height: 0.5rem;
  border-radius: 50%;
  background: var(--silk);
}

.fans button:is(:hover, [aria-pressed="true"]) { border-color: var(--silk); }

ol { display: grid; gap: 0.6rem; margin: 0; padding-left: 1.3rem; color: var(--faint); }
li { margin: 0; }
li::marker { color: var(--gold); font: italic 1.1rem var(--serif); }
b { color: var(--ink); font-weight: 500; }

@media (max-width: 760px) {
  .adders button { padding-inline: 0.25rem; }
}
