.studio {
  display: grid;
  grid-template:
    "top top" auto
    "desk side" minmax(0, 1fr)
    / minmax(0, 1fr) auto;
  height: 100dvh;
  min-height: 30rem;
}

header {
  grid-area: top;
  display: flex;
  align-items: center;
  gap: 0.25rem;
  height: 3.5rem;
  padding: 0 1rem;
  border-bottom: 1px solid var(--rule);
}

h1 {
  margin: 0 auto 0 0;
  font-size: 1.45rem;
  font-weight: 400;
  letter-spacing: 0.01em;
}

h1 em { color: var(--gold); }

main {
  grid-area: desk;
  display: grid;
  grid-template: minmax(0, 1fr) auto / minmax(0, 1fr);
}
