.lift-sheet, .contents { display: flex; flex-direction: column; gap: 8px; }
.contents { flex: 1; }

.lift-sheet {
  background: white;
  color: #1b2027;
  font-size: 12px;
  line-height: 1.35;
  print-color-adjust: exact;
  --paper: white;
  --background: white;
}

h2, h3, p, dl, dt, dd, ul, li { margin: 0; font-size: inherit; }
h2 { font-size: 22px; }
h3 { font-size: 14px; }
header { display: flex; justify-content: space-between; align-items: center; gap: 1rem; }
.titles { overflow-wrap: anywhere; }

.stamp {
  flex: none;
  padding: 3px 10px;
  border: 2px solid;
  color: var(--fails);
  font-size: 10px;
  text-align: center;
  text-transform: uppercase;
}

.stamp b { display: block; font-size: 14px; letter-spacing: 0.1em; }
.erection-order > :is(h3, p) { margin-bottom: 4px; break-after: avoid; }
.leave { font-weight: 700; }
.unliftable { color: var(--fails); font-weight: 600; }

.lift-sheet :global(.sheet-plan) { flex: none; width: 100%; border: 1px solid; }
.lift-sheet :global(:is(th, td)) { height: auto; padding: 4px; font-size: 11px; }
.lift-sheet :global(td.wraps) { white-space: normal; overflow-wrap: anywhere; }

dl { display: grid; grid-template-columns: 6.5rem 1fr; gap: 3px 8px; }
dt { color: inherit; font-weight: 600; }

.basis {
  margin-top: auto;
  padding-top: 8px;
  border-top: 1px solid;
  font-size: 10.5px;
  break-inside: avoid;
}

.chart {
  display: grid;
  grid-template-columns: repeat(auto-fill, minmax(6.2rem, 1fr));
  padding: 0;
  list-style: none;
}

footer {
  display: grid;
  grid-template-columns: 2fr 2fr 1fr 1fr;
  border: 1px solid;
  font-size: 10px;
  break-inside: avoid;
  break-before: avoid;
}

footer > * { min-height: 38px; padding: 3px 6px; }
footer > * + * { border-left: 1px solid; }

@media screen {
  .sheets {
    display: grid;
    grid-template-columns: min(100%, 8.5in);
    justify-content: center;
    gap: 1rem;
    padding: 1rem 0.5rem;
    background: var(--muted);
  }

  .print-bar { display: flex; justify-content: space-between; align-items: center; gap: 1rem; }
  .lift-sheet { min-height: 11in; padding: min(0.5in, 4vw); box-shadow: 0 1px 6px #0003; }
}

@media print {
  .print-bar { display: none; }
  .lift-sheet + .lift-sheet { break-before: page; }

  /* A table's heading is repeated on each page, if it's unbroken and under a quarter of one. */
  .lift-sheet { display: table; table-layout: fixed; width: 100%; height: 99vh; }
  .on-every-page { display: table-header-group; break-inside: avoid; }
  header { padding-bottom: 8px; }
  .contents { height: 100%; }

  .titles > * {
    display: -webkit-box;
    -webkit-box-orient: vertical;
    -webkit-line-clamp: 4;
    overflow: hidden;
  }
}
