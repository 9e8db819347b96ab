@import "stet/look";

@palette { color: #1f5fa8; gray: cool }

:root {
  --radius: 6px;
  --paper: light-dark(#f7f5ee, #171b20);
  --pencil: light-dark(#2a313a, #dfe4ea);
  --fails: light-dark(#c62828, #ff8078);
  --caution: light-dark(#a85d00, #f0b04a);
  --passes: light-dark(#237a45, #63cf8d);
}

/* Each crane position has its own ink. Red and amber are kept for warnings. */
.tone-1 { --ink: light-dark(#1f62c4, #7db2ff); }
.tone-2 { --ink: light-dark(#7c3fc0, #c39bff); }
.tone-3 { --ink: light-dark(#087a80, #4ccfd4); }
.tone-4 { --ink: light-dark(#ad3590, #f58fdc); }
.tone-5 { --ink: light-dark(#587214, #b2d160); }
.tone-0 { --ink: light-dark(#4a5877, #aab8d8); }

.fields {
  display: grid;
  grid-template-columns: repeat(3, minmax(0, 1fr));
  gap: 0.5rem;
  align-items: start;
}

.fields.in-pairs { grid-template-columns: repeat(2, minmax(0, 1fr)); }
.fields > button { place-self: end stretch; }
.fields .double { grid-column: span 2; }
.fields .whole-row { grid-column: 1 / -1; }
.fields label { gap: 0.15rem; margin: 0; font-size: 0.78rem; }
.fields label :is(input, select) { width: 100%; min-width: 0; }
input:user-invalid { border-color: var(--fails); outline-color: var(--fails); }

.compact :is(th, td) { height: auto; padding: 0.2rem 0.4rem; font-size: 0.85rem; }
.compact td :is(input, button) { height: 1.8rem; min-height: 0; }
.compact td button { width: 1.8rem; min-width: 0; }
.compact td input { width: 5.4rem; padding: 0 0.4rem; text-align: end; }

@page { size: portrait; margin: 0.5in; }

/* Stet pads the page to make room for a notice, which would print as a blank last page. */
@media print {
  body { padding-bottom: 0; }
}
