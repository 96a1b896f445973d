.visit {
  grid-area: notice;
  display: flex;
  flex-wrap: wrap;
  align-items: center;
  justify-content: center;
  gap: 0.5rem;
  padding: 0.375rem 1rem;
  background: #f5c26b1f;
}

p { margin: 0 0.5rem; }

@media (max-width: 760px) {
  .visit { flex-wrap: nowrap; padding-inline: 0.75rem; }
  p { margin: 0 auto 0 0; font-size: 0.8rem; line-height: 1.25; }
  button { flex: none; }
}
