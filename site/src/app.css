.masthead {
  display: flex;
  flex-wrap: wrap;
  align-items: center;
  justify-content: space-between;
  gap: 0.5rem 1rem;
}

h1 { --vial: 1.4rem; display: flex; align-items: center; gap: 0.6rem; font-size: 1.5rem; }
footer { margin-top: 1rem; font-size: 0.85rem; text-align: center; }

.masthead :global([role="tab"]) { gap: 0.4rem; min-height: 2.75rem; font-weight: 600; }

.step-number {
  display: grid;
  place-content: center;
  width: 1.4rem;
  height: 1.4rem;
  border-radius: 50%;
  background: var(--accent);
  font-size: 0.8rem;
}

.masthead :global([aria-selected="true"]) .step-number {
  background: var(--primary);
  color: var(--primary-foreground);
}

@media (width < 32rem) {
  .masthead :global([role="tablist"]) { justify-content: space-between; gap: 0; width: 100%; }
}
