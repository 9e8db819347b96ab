.top-bar {
  display: flex;
  flex-wrap: wrap;
  align-items: center;
  gap: 0 0.7rem;
  padding: 0.35rem 0.8rem;
  border-bottom: 1px solid var(--border);
}

hgroup { flex: 1 1 0; min-width: 0; display: block; }

h1 {
  margin: 0 0.25rem;
  color: var(--muted-foreground);
  font-size: 0.72rem;
  font-weight: 500;
  letter-spacing: 0;
  white-space: nowrap;
}

hgroup input {
  width: min(100%, 24rem);
  height: 1.6rem;
  min-height: 0;
  padding: 0 0.2rem;
  font-size: 1rem;
  font-weight: 650;
  text-overflow: ellipsis;
}

hgroup input:not(:hover, :focus) { border-color: transparent; background: none; box-shadow: none; }
.actions { display: flex; flex: 1 1 0; justify-content: end; align-items: center; gap: 0.15rem; }

.unread { display: flex; flex-wrap: wrap; align-items: center; gap: 0.5rem; }
.screen { height: 100%; margin: 0; padding: 0; }

@media (max-width: 60rem) {
  hgroup { flex-basis: calc(100% - 3rem); }
  .actions { flex-basis: auto; }
}

@media (max-width: 40rem) {
  .screen-tabs { order: 1; width: 100%; }
  .actions { justify-content: space-between; gap: 0; }
}

@media screen and (min-width: 60.01rem) {
  .app { display: flex; flex-direction: column; height: 100dvh; }
  main { flex: 1; min-height: 0; overflow-y: auto; }
}

@media print {
  .top-bar, .unread { display: none; }
}
