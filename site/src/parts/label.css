.label { display: grid; gap: 0.35rem; margin: 0; padding: 0; list-style: none; line-height: 1.35; }
.label small { display: block; color: var(--muted-foreground); }
.shortage { color: var(--destructive); font-weight: 600; }
