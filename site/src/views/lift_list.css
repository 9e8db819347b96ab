.group { padding: 0.6rem 0.5rem; border-top: 1px solid var(--border); }
.group > p { margin: 0.2rem 0.5rem 0; font-size: 0.85rem; }
h3 { display: flex; align-items: center; gap: 0.5rem; margin: 0 0.5rem 0.2rem; font-size: 0.9rem; }
ul { margin: 0; padding: 0; list-style: none; }
li { margin: 0; }
.dot { width: 0.7rem; height: 0.7rem; border-radius: 50%; background: var(--ink); }

.lift-row {
  display: grid;
  grid-template-columns: 3rem 8.2rem 1fr 3.2rem;
  align-items: center;
  gap: 0.4rem;
  width: 100%;
  padding: 0.2rem 0.5rem;
  border-radius: var(--radius);
  font-size: 0.85rem;
  font-variant-numeric: tabular-nums;
  text-align: start;
}

.lift-row:hover, .lift-row[aria-current="true"] {
  background: color-mix(in srgb, var(--pencil) 8%, transparent);
}

.lift-row b { overflow-wrap: anywhere; }
.gauge { height: 0.4rem; border-radius: 1rem; background: var(--border); overflow: hidden; }
.gauge span { display: block; height: 100%; background: var(--ink); }
.usage { text-align: end; }
.critical .gauge span { background: var(--caution); }
.critical .usage { color: var(--caution); font-weight: 600; }

.unliftable { background: color-mix(in srgb, var(--fails) 7%, transparent); }
.unliftable h3 { color: var(--fails); }
.unliftable .lift-row { grid-template-columns: 3rem 1fr; align-items: baseline; }
