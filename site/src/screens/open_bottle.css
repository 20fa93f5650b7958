.instruction {
  --pill: 1.9rem;
  display: grid;
  align-content: center;
  gap: 0.5rem;
  min-height: 8rem;
  padding: 0.7rem;
  border-radius: var(--radius);
  background: var(--warning-soft);
  font-size: 1.2rem;
  line-height: 1.3;
  text-align: center;
}

.instruction.finished { background: var(--success-soft); }
.instruction strong { display: block; font-size: 1.6rem; }
.hand { display: flex; flex-wrap: wrap; justify-content: center; gap: 0.4rem; }

.sum {
  display: grid;
  grid-template-columns: repeat(3, 1fr);
  gap: 0;
  margin: 0;
  text-align: center;
}

.sum div { position: relative; display: flex; flex-direction: column-reverse; gap: 0; }
.sum dt { color: var(--muted-foreground); font-size: 0.85rem; }
.sum dd { margin: 0; font-size: 1.6rem; font-weight: 700; line-height: 1.2; }

.sum div + div::before {
  content: "+";
  position: absolute;
  top: 0;
  left: -0.4rem;
  color: var(--muted-foreground);
  font-size: 1.3rem;
}

.sum div:last-child::before { content: "="; }
