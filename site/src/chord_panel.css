.heading { display: flex; align-items: center; gap: 0.5rem; margin: -0.25rem -0.4rem -0.4rem 0; }
.heading span { margin-right: auto; padding-top: 0.3rem; white-space: nowrap; }

.notes { display: flex; flex-wrap: wrap; gap: 0 0.8rem; margin: 0; padding: 0; list-style: none; }
.notes li { display: flex; margin: 0; }

.players button { color: var(--faint); text-decoration: line-through; }
.players button[aria-pressed="true"] { background: var(--silk); color: var(--night); text-decoration: none; }

.report { display: grid; align-content: start; gap: 0.35rem; min-height: 3lh; font-size: 0.82rem; }
.reason { color: var(--ink); }
