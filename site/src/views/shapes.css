text { font-size: 11px; font-weight: 600; text-anchor: middle; dominant-baseline: central; }

.label {
  fill: var(--pencil);
  stroke: var(--paper);
  stroke-width: 3.5px;
  stroke-linejoin: round;
  paint-order: stroke;
  pointer-events: none;
}

.graph-paper { stroke: var(--pencil); opacity: 0.07; vector-effect: non-scaling-stroke; }
.place { font-style: italic; font-weight: 500; stroke: none; }

.ground, .wire, .grab, .body, .cab, .footprint, .girder rect { vector-effect: non-scaling-stroke; }

.soft_bank { --ink: light-dark(#a98a4e, #8d7645); --wash: light-dark(#e3d0a3, #4a3f28); }
.water { --ink: light-dark(#5d9cc4, #4a86ad); --wash: light-dark(#b3d8ee, #1f425a); }
.overhead_line { --ink: light-dark(#d2691e, #f09a52); }

.margin {
  fill: none;
  stroke: var(--ink);
  stroke-linejoin: round;
  stroke-linecap: round;
  opacity: 0.14;
  pointer-events: none;
}

.ground { fill: var(--wash); stroke: var(--ink); }
.wire { fill: none; stroke: var(--ink); stroke-width: 2; stroke-dasharray: 12 4 2 4; }
.grab { fill: none; stroke: transparent; stroke-width: 16; }
.pole { fill: var(--ink); }

.wheels { fill: var(--pencil); }
.body { fill: light-dark(#d9dde2, #49525c); stroke: var(--pencil); }
.cab { fill: light-dark(#98a3af, #6e7a87); stroke: var(--pencil); }

.girder rect { fill: color-mix(in srgb, var(--ink) 55%, var(--paper)); stroke: var(--ink); }
.girder.faint { --ink: #b4bac2; }
.girder.unliftable { --ink: var(--fails); }
.girder.unliftable rect { fill: var(--paper); stroke-width: 2; stroke-dasharray: 6 3; }
.girder.unliftable .label { fill: var(--fails); }
.girder.unliftable.in-place rect { fill: color-mix(in srgb, var(--ink) 55%, var(--paper)); }

/* A transparent fill still takes a click. */
.girder.to-come rect { fill: transparent; stroke-dasharray: 2 3; }
.girder.to-come.unliftable rect { stroke-width: 1; }
.girder.to-come .label { font-weight: 400; opacity: 0.7; }

.position.blocked { --ink: var(--fails); }
.footprint { fill: var(--ink); fill-opacity: 0.12; stroke: var(--ink); }
.blocked .footprint { stroke-width: 2; stroke-dasharray: 6 3; }
.outriggers { fill: var(--ink); stroke: var(--ink); stroke-width: 0.8; opacity: 0.55; }
.tag { pointer-events: none; }
.tag rect { fill: var(--ink); stroke: var(--paper); stroke-width: 2; }
.tag text { fill: var(--paper); font-size: 12px; }

.compass { pointer-events: none; }
.arrow { fill: var(--pencil); }
.bar { fill: none; stroke: var(--pencil); stroke-width: 1.5; }
