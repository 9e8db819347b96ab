.lift-panel {
  grid-area: lift;
  display: grid;
  gap: 0.8rem 1.5rem;
  padding: 0.7rem 1rem 0.4rem;
  border-top: 1px solid var(--border);
  font-size: 0.85rem;
  font-variant-numeric: tabular-nums;
}

/* Its height is fixed, or a longer finding would rescale the plan in the middle of a drag. */
@media (min-width: 60.01rem) {
  .lift-panel { grid-template-columns: 11fr 9fr; height: 12rem; overflow-y: auto; }
}

@media (60.01rem <= width < 78rem) {
  .lift-panel { height: 15rem; }
}

.waiting { grid-column: 1 / -1; place-self: center; }
h2 { margin: 0; font-size: 1rem; }
p { margin: 0.1rem 0; }

.findings { display: grid; grid-template-columns: minmax(0, 1fr) auto; align-content: start; gap: 0 0.5rem; }
.sum, .phases, .outcome { grid-column: 1 / -1; }

.routine { --status: var(--passes); }
.critical { --status: var(--caution); }
.failed { --status: var(--fails); }
.outcome { color: var(--status); }

.status-tag {
  margin-left: 0.3rem;
  padding: 0.1rem 0.5rem;
  border-radius: 1rem;
  background: var(--status);
  color: var(--background);
  font-size: 0.75rem;
  vertical-align: 0.1em;
}

.phases { display: grid; grid-template-columns: repeat(3, 1fr); gap: 0.4rem; margin: 0.4rem 0; }

.phases div {
  padding: 0.3rem 0.5rem;
  border: 1px solid var(--border);
  border-radius: var(--radius);
}

.phases .worst { border-color: var(--status); }
.worst b, .worst .share { color: var(--status); }
dt, dd { margin: 0; text-wrap: balance; color: var(--muted-foreground); font-size: 0.75rem; }
.share { color: var(--foreground); font-size: 1.15rem; font-weight: 650; }

.player { display: flex; flex-direction: column; min-width: 0; }
.player input { width: 100%; margin: 0; }
.controls { display: flex; align-items: center; gap: 0.4rem; }
.readout { flex: 1; }
