.plan-screen {
  display: grid;
  grid-template: "tools side" auto "plan side" minmax(16rem, 1fr) "lift side" auto / minmax(0, 1fr) 23rem;
  height: 100%;
}

.frame { grid-area: plan; position: relative; }

.zoom {
  position: absolute;
  right: 0.6rem;
  bottom: 0.6rem;
  display: grid;
  border: 1px solid var(--border);
  border-radius: var(--radius);
  background: var(--background);
}

aside {
  grid-area: side;
  display: flex;
  flex-direction: column;
  min-height: 0;
  border-left: 1px solid var(--border);
}

.results { flex: 1; overflow-y: auto; }
.hint { margin: 0; padding: 0.6rem 1rem; border-top: 1px solid var(--border); font-size: 0.8rem; }
.verdict { margin: 0.8rem 1rem 0.6rem; font-size: 1.05rem; }
.choice { display: flex; align-items: center; gap: 0.5rem; margin: 0 1rem; font-size: 0.85rem; }
.choice select { flex: 1; min-width: 0; min-height: 0; height: 2rem; padding-block: 0; font-size: inherit; }
.listings { padding-inline: 1rem; font-size: 0.85rem; }
.listed { margin: 0; padding: 0; }

@media (max-width: 60rem) {
  .plan-screen {
    grid-template: "tools" auto "plan" min(55vh, 90vw) "lift" auto "side" auto / minmax(0, 1fr);
    height: auto;
  }

  aside { border-left: 0; border-top: 1px solid var(--border); }
}
