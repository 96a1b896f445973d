.icon[aria-pressed="true"] { color: var(--gold); }

fieldset { min-width: 0; margin: 0; padding: 0; border: 0; }
legend { margin-bottom: 0.35rem; padding: 0; font-size: inherit; font-weight: 500; }

.button-grid {
  display: grid;
  grid-template-columns: repeat(var(--columns), minmax(0, 1fr));
  gap: 3px;
}

.button-grid > :global(button) {
  min-height: 1.9rem;
  padding: 0;
  border-radius: 5px;
  background: #ffffff0d;
  font-size: 0.82rem;
  text-align: center;
}

.choices button:hover { background: #ffffff1f; }
.choices button[aria-pressed="true"] { background: var(--ink); color: var(--night); }
