.icon[aria-pressed="true"] { color: var(--gold); }
