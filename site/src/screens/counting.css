.well.current { border-color: var(--primary-text); box-shadow: 0 0 0 2px var(--primary-text); }

.compartments { margin: 0; padding: 0; list-style: none; outline: none; }

.compartments li {
  display: grid;
  grid-template-columns: 2.6rem minmax(0, 1fr);
  align-items: center;
  gap: 0.8rem;
  padding-block: 0.6rem;
  border-top: 1px solid var(--border);
}

.total {
  display: grid;
  place-content: center;
  height: 2.6rem;
  border-radius: var(--radius);
  background: var(--selected);
  font-size: 1.4rem;
}

.compartments .row:has(button) { margin-bottom: 0.25rem; }

.portion {
  display: flex;
  flex-wrap: wrap;
  align-items: center;
  gap: 3px;
  font-size: 0.92rem;
  overflow-wrap: anywhere;
}

.portion span { margin-right: auto; }

.seal { width: 3.5rem; height: 3.5rem; color: var(--success); }
.seal.incomplete { color: var(--warning); }
