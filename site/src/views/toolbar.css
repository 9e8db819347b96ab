.tools {
  grid-area: tools;
  display: flex;
  align-items: center;
  gap: 0.2rem;
  padding: 0.3rem 1rem;
  border-bottom: 1px solid var(--border);
  font-size: 0.8rem;
  flex-wrap: wrap;
}

.tools > * { flex: none; }

.prompt {
  position: absolute;
  top: 0.6rem;
  left: 0.6rem;
  display: flex;
  flex-wrap: wrap;
  align-items: center;
  gap: 0.2rem 0.5rem;
  margin-right: 0.6rem;
  padding: 0.3rem 0.4rem 0.3rem 0.8rem;
  border: 1px solid var(--primary);
  border-radius: var(--radius);
  background: var(--background);
  font-size: 0.85rem;
}

.traced { fill: none; stroke: var(--pencil); stroke-width: 2; vector-effect: non-scaling-stroke; }
.traced-corner { fill: var(--pencil); }
