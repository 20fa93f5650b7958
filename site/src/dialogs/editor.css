.editor { width: min(68rem, 100vw - 1rem); max-width: none; padding: 0; }

form {
  display: grid;
  grid-template-columns: minmax(0, 1fr);
  gap: 0;
  max-width: none;
  align-items: start;
}

.fields, aside { padding: clamp(0.8rem, 2.5vw, 1.5rem); }
.fields { gap: 0.85rem; }

.pair {
  display: grid;
  grid-template-columns: repeat(auto-fit, minmax(min(12rem, 100%), 1fr));
  gap: 0.75rem;
  align-items: end;
}

.looks, .looks div {
  --pill: 1.2rem;
  display: flex;
  flex-wrap: wrap;
  justify-content: space-between;
}

.looks button {
  display: grid;
  place-items: center;
  width: auto;
  min-width: 2.1rem;
  height: 2.3rem;
  padding: 0 0.35rem;
  border-radius: 0.6rem;
}

.looks [aria-pressed="true"] {
  background: var(--selected);
  box-shadow: inset 0 0 0 2px var(--primary-text);
}

form > footer {
  position: sticky;
  bottom: 0;
  grid-column: 1 / -1;
  align-items: center;
  margin: 0;
  padding: 0.8rem 1.5rem;
  border-top: 1px solid var(--border);
  background: var(--popover);
}

footer p { margin-right: auto; font-weight: 600; }

@media (width >= 56rem) {
  form { grid-template-columns: minmax(0, 1.1fr) minmax(0, 1fr); }
  aside { position: sticky; top: 0; }
}

aside :global(.box) { --pill: 3.2cqw; }
