.visit {
  grid-area: notice;
  display: flex;
  flex-wrap: wrap;
  align-items: center;
  justify-content: center;
  gap: 0.5rem;
  padding: 0.375rem 1rem;
  background: #f5c26b1f;
}

p { margin: 0 0.5rem; }
