#plan {
  position: absolute;
  inset: 0;
  width: 100%;
  height: 100%;
  background: var(--paper);
  outline-offset: -2px;
  touch-action: none;
  user-select: none;
}

#plan:not(:focus-visible) { outline: none; }
.shown-lift.unliftable { --ink: var(--fails); }
.placing, .placing :global(.piece) { cursor: crosshair; }
