.step {
  gap: 0.7rem;
  padding: 0.9rem;
  border: 1px solid var(--border);
  border-radius: var(--radius);
  background: var(--muted);
}

.when {
  display: grid;
  grid-template-columns: repeat(auto-fit, minmax(min(12rem, 100%), auto));
  gap: 0.75rem;
}

.weekdays { display: flex; flex-wrap: wrap; gap: 0.4rem 0.8rem; }
.doses { display: grid; grid-template-columns: repeat(4, minmax(0, 1fr)); gap: 0.5rem; }
.doses label { font-size: 0.9rem; font-weight: 400; }
.doses input { width: 100%; font-size: 1.1rem; font-weight: 700; }
