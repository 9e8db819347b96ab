.inspector {
  max-height: 55vh;
  padding: 0.3rem 1rem 0.9rem;
  border-top: 1px solid var(--border);
  background: var(--card);
  box-shadow: 0 -4px 12px #0001;
  overflow-y: auto;
}

header { display: flex; align-items: center; margin-right: -0.5rem; }
h2 { flex: 1; margin: 0; font-size: 1rem; }

@media (max-width: 60rem) {
  .inspector { order: -1; max-height: none; }
}
