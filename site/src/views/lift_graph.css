svg { display: block; width: 100%; height: 5rem; overflow: visible; shape-rendering: crispEdges; }
path { vector-effect: non-scaling-stroke; stroke: var(--pencil); }
rect { fill: var(--fill); }

.over { --ink: var(--fails); }
.charted { --fill: color-mix(in srgb, var(--ink) 18%, var(--background)); }
.allowed { --fill: color-mix(in srgb, var(--ink) 42%, var(--background)); }
.off-chart { --fill: color-mix(in srgb, var(--fails) 10%, var(--background)); }
.load { --fill: var(--pencil); stroke-width: 2; }
.now { stroke-dasharray: 3 3; }

.legend {
  order: -1;
  display: flex;
  gap: 0.9rem;
  margin: 0;
  color: var(--muted-foreground);
  font-size: 0.75rem;
}

.legend span { display: flex; align-items: center; gap: 0.3rem; }
.legend span::before { content: ""; width: 0.7rem; height: 0.7rem; background: var(--fill); }
.legend .load::before { height: 2px; }
