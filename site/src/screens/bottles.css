.bench > header > * { align-self: center; }
.box-count { display: flex; align-items: center; gap: 0.5rem; }
.box-count select { width: auto; }
