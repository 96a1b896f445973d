header {
  grid-area: top;
  display: flex;
  align-items: center;
  gap: 0.25rem;
  height: 3.5rem;
  padding: 0 1rem;
  border-bottom: 1px solid var(--rule);
}

h1 {
  margin: 0 auto 0 0;
  font-size: 1.45rem;
  font-weight: 400;
  letter-spacing: 0.01em;
}

h1 em { color: var(--gold); }
