header {
  grid-area: top;
  display: flex;
  align-items: center;
  gap: 0.25rem;
  height: 3.5rem;
  padding: 0 1rem;
  border-bottom: 1px solid var(--rule);
}

h1 {
  margin: 0 auto 0 0;
  font-size: 1.45rem;
  font-weight: 400;
  letter-spacing: 0.01em;
}

h1 em { color: var(--gold); }

@media (max-width: 960px) {
  span { display: none; }
}

@media (max-width: 760px) {
  header { gap: 0; height: 3rem; padding: 0 0.25rem 0 0.75rem; }
  h1 { font-size: 1rem; line-height: 1.1; }
  header > :global(button) { padding-inline: 0.5rem; }
}
