.shelf {
  --vial: 2rem;
  display: grid;
  grid-template-columns: repeat(auto-fill, minmax(10.5rem, 1fr));
  gap: 0.4rem;
  margin-top: 0.5rem;
}

.shelf button {
  display: flex;
  align-items: center;
  justify-content: start;
  gap: 0.6rem;
  height: auto;
  padding: 0.7rem 0.6rem 0.5rem;
  border-radius: var(--radius);
  opacity: 1;
  text-align: start;
  white-space: normal;
}

.shelf [aria-pressed="true"] {
  background: var(--card);
  box-shadow: inset 0 0 0 2px var(--primary-text);
}

.shelf b { display: block; font-size: 0.85rem; line-height: 1.25; overflow-wrap: anywhere; }
.hint { margin-top: 0.3rem; font-size: 0.9rem; text-align: center; }
