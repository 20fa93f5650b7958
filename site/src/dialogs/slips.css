/* A slip is black on white, on the screen too. Printers leave out backgrounds, so it has none. */
.slip {
  display: grid;
  grid-template-columns: minmax(0, 1fr);
  gap: 0.5em;
  margin-top: 1rem;
  padding: 1rem;
  border: 1px solid black;
  background: white;
  color: black;
  line-height: 1.25;
  overflow-wrap: anywhere;
}

.slip h2 { margin: 0; color: inherit; font-size: 2em; }
.slip p { margin: 0; color: inherit; font-size: 1em; }
.slip .verdict { font-size: 1.15em; }

table { width: 100%; border-collapse: collapse; table-layout: fixed; font-size: 1em; }
tr { break-inside: avoid; }

th, td {
  height: auto;
  padding: 0.12em 0.2em;
  border: 1px solid #777;
  background: none;
  color: inherit;
  font-size: 1em;
  font-weight: 400;
  vertical-align: middle;
  text-align: center;
  white-space: normal;
}

tr > :first-child { width: 24%; text-align: start; }
thead th, .pieces th { font-weight: 700; }
thead span { display: block; }
.pieces > * { border-top: 2px solid black; }
.pieces td { font-size: 0.85em; font-style: italic; }
td.missing { border: 0.2em solid black; font-size: 0.85em; font-weight: 700; }

.medicines { display: grid; gap: 0.15em; margin: 0; padding: 0; list-style: none; }

@media screen {
  .grid { overflow-x: auto; }
  table { min-width: 44rem; }
}

@media print {
  .slip { margin: 0; padding: 2px; border: none; font-size: var(--type); }
  td.missing, .pieces td { font-size: min(0.85em, 8.5pt); }
  .slip + .slip { break-before: page; }
}
