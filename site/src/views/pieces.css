.piece { cursor: pointer; outline: none; }
.movable { cursor: move; }

.piece:is(:focus-visible, [aria-pressed="true"]) :global(:is(.ground, .wire, .body, .footprint, .girder rect)) {
  stroke-width: 3;
}

.handle { fill: var(--paper); stroke: var(--pencil); stroke-width: 2; cursor: crosshair; }
.handle.side { stroke-width: 1; opacity: 0.7; }
