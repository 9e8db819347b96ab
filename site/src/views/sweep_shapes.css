* { pointer-events: none; }
.hook-path, .trail, .upper-works * { vector-effect: non-scaling-stroke; }

.hook-path { fill: none; stroke: var(--ink); stroke-width: 1.5; stroke-dasharray: 5 3; }
.landing-point { fill: var(--ink); }
.trail { stroke: var(--ink); stroke-width: 1; opacity: 0.2; }
.hanging { stroke: var(--ink); opacity: 0.85; }

.upper-works { fill: #f5b921; stroke: #5c4508; }
.counterweight { fill: #4a4f57; }
.hook { fill: var(--paper); stroke: var(--pencil); stroke-width: 2; }
