.crane-screen {
  display: grid;
  gap: 1.5rem 3rem;
  max-width: 78rem;
  margin: auto;
  padding: 1.2rem 1rem;
}

section { display: flex; flex-direction: column; gap: 0.7rem; min-width: 0; }
header { display: flex; justify-content: space-between; align-items: center; min-height: 2rem; }
h2 { margin: 0; font-size: 1.1rem; }
p { margin: 0; font-size: 0.85rem; }
small { display: block; margin-top: 0.2rem; font-size: 0.75rem; line-height: 1.3; }
.verdict { margin-top: 1rem; }
.fields { grid-template-columns: repeat(auto-fit, minmax(9.5rem, 1fr)); gap: 0.8rem; }

@media (min-width: 60.01rem) {
  .crane-screen { grid-template-columns: 25rem 1fr; }
}
