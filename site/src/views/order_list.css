.order { font-size: 0.85rem; }

form {
  position: sticky;
  top: 0;
  z-index: 1;
  display: flex;
  flex-direction: row;
  align-items: center;
  gap: 0.5rem;
  height: 2.8rem;
  margin: 0;
  padding: 0 1rem;
  background: var(--background);
}

form > button { align-self: center; }
label { display: flex; flex: 1; align-items: center; gap: 0.5rem; margin: 0; font-size: inherit; }
select { flex: 1; min-width: 0; min-height: 0; height: 2rem; padding-block: 0; font-size: inherit; }

.order :global(ul) { gap: 0; margin: 0; padding: 0 0.5rem 0.5rem; }
.order :global(li) { gap: 0.3rem; margin: 0; padding: 0; border: 0; border-radius: 0; }
.order :global(li:has(.setup:not(:empty))) { border-top: 1px solid var(--border); }

/* The focus goes to a row that has moved, which mustn't be left under the form. */
.order :global(li *) { scroll-margin-top: 3.5rem; }

.step {
  display: grid;
  flex: 1;
  grid-template-columns: 1.3rem 3rem 1fr auto 3.2rem;
  align-items: center;
  gap: 0.4rem;
  padding: 0.2rem 0.5rem;
  border-radius: var(--radius);
  font-size: inherit;
  font-variant-numeric: tabular-nums;
  text-align: start;
}

.step:hover, .step[aria-current="true"] {
  background: color-mix(in srgb, var(--pencil) 8%, transparent);
}

b, .from { overflow-wrap: anywhere; }
.from { color: var(--ink); }
.usage { text-align: end; }
.critical { color: var(--caution); font-weight: 600; }
.unliftable { color: var(--fails); font-weight: 600; }
