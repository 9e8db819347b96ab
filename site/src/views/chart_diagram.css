svg { width: 100%; overflow: visible; }
p { margin: 0; font-size: 0.8rem; }
text { fill: var(--muted-foreground); font-size: 11px; }
path { shape-rendering: crispEdges; }

.rule { stroke: var(--border); }
.charted { fill: var(--primary); opacity: 0.12; }
.allowed { fill: var(--primary); opacity: 0.18; }
.chart-row { fill: var(--pencil); }

circle { fill: currentColor; stroke: var(--background); }
.routine { color: var(--passes); }
.critical { color: var(--caution); }
.failed { color: var(--fails); }
