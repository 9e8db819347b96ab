.shade { fill: var(--passes); shape-rendering: crispEdges; pointer-events: none; }
.target { fill: var(--pencil); stroke: var(--paper); stroke-width: 1.5; pointer-events: none; }

.key {
  position: absolute;
  top: 0.6rem;
  left: 0.6rem;
  display: flex;
  align-items: center;
  gap: 0.25rem;
  max-width: calc(100% - 1.2rem);
  padding: 0 0.6rem;
  border: 1px solid var(--border);
  border-radius: var(--radius);
  background: var(--background);
  font-size: 0.78rem;
}

.key select {
  min-width: 0;
  min-height: 1.8rem;
  height: 1.8rem;
  padding-block: 0;
  border: 0;
  background-color: inherit;
  box-shadow: none;
  font-size: inherit;
}

.swatch, .key svg { flex: none; width: 0.85rem; height: 0.85rem; }
.swatch { background: var(--passes); opacity: 0.45; }
