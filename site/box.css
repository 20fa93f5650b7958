/* The pill box. It sizes itself by the width of its container, which is a .bench. */
.box {
  --pill: clamp(0.55rem, 2.1cqw, 1.1rem);
  display: grid;
  grid-template-columns: auto repeat(7, minmax(0, 1fr));
  grid-template-rows: var(--name-row,) [lids] 3.2rem repeat(var(--rows), minmax(clamp(3.9rem, 12cqw, 6.2rem), auto));
  gap: 0.8cqw;
  padding: 1.6cqw;
  border: 1px solid var(--border);
  border-radius: 3cqw;
  background: var(--card);
  box-shadow: 0 5px 0 var(--border), 0 18px 30px -12px #0003;
  print-color-adjust: exact;
}

.box.named { --name-row: auto; }
.box-name { grid-column: 1 / -1; padding: 0.2rem; border-radius: 1.5cqw; text-align: center; }
.dimmed .box-name { color: white; }

.box-notice {
  padding: 0.5rem;
  border-radius: var(--radius);
  background: var(--muted);
  scroll-margin: 1rem;
  text-align: center;
}

.box-notice b { display: block; font-size: 1.4rem; line-height: 1.2; }
.box-notice.moved, .box-name.moved { background: #1d4ed8; color: white; }
.box-tabs { display: grid; grid-template-columns: repeat(var(--columns), minmax(0, 1fr)); gap: 2px; }

.box-tabs [role="tab"] {
  flex-direction: column;
  justify-content: center;
  gap: 0;
  height: 3rem;
  padding: 0;
  font-size: 0.95rem;
}

.box-tabs [aria-selected="true"] { background: var(--card); }
.box-tabs .badge { padding: 0 0.2rem; font-size: 0.8rem; }

/* Where there's little room, a tab shows just its first day. The box below gives both dates. */
@container (width < 48rem) {
  .box-tabs [role="tab"] { font-size: 0.85rem; }
  .box-tabs .badge { font-size: 0.72rem; }
  .box-tabs .last-day { position: absolute; overflow: hidden; width: 1px; clip-path: inset(50%); }
}

.box .day, .box .times {
  display: grid;
  grid-template-columns: minmax(0, 1fr);
  grid-template-rows: subgrid;
  grid-row: lids / -1;
  padding: 0.6cqw;
}

.box .day {
  border-radius: 2cqw;
  background: oklch(var(--plastic) var(--hue));
  color: oklch(var(--lettering) var(--hue));
}

/* Each of these is a lightness and a chroma, to which a day adds its own hue. */
.box { --plastic: 0.88 0.065; --lettering: 0.32 0.08; --floor: 0.965 0.018; }

@media screen and (prefers-color-scheme: dark) {
  .box { --plastic: 0.38 0.06; --lettering: 0.95 0.03; --floor: 0.26 0.025; }
}

.weekday-0 { --hue: 20; }
.weekday-1 { --hue: 60; }
.weekday-2 { --hue: 125; }
.weekday-3 { --hue: 170; }
.weekday-4 { --hue: 220; }
.weekday-5 { --hue: 275; }
.weekday-6 { --hue: 325; }
.box .day.past { background: var(--accent); color: var(--muted-foreground); }
.box .day.unused { outline: 1px dashed var(--input); background: none; color: var(--muted-foreground); }
.past .pill { opacity: 0.3; }

.lid { display: grid; place-content: center; text-align: center; line-height: 1.2; }
.lid b { font-size: clamp(0.72rem, 2.3cqw, 1.15rem); text-transform: uppercase; }
.lid small { color: inherit; font-size: clamp(0.6rem, 1.7cqw, 0.8rem); white-space: nowrap; }

.time {
  display: grid;
  place-content: center;
  justify-items: center;
  gap: 0.2rem;
  color: var(--muted-foreground);
  font-size: 0.78rem;
}

.time svg { width: 1.2rem; height: 1.2rem; }

.well {
  position: relative;
  display: flex;
  flex-wrap: wrap;
  place-content: center;
  align-items: center;
  gap: 0.35cqw;
  min-width: 0;
  height: auto;
  padding: 0.6cqw;
  border: 2px solid transparent;
  border-radius: 1.5cqw;
  background: oklch(var(--floor) var(--hue));
  box-shadow: inset 0 2px 4px #0002;
  color: var(--foreground);
}

.well.gap, .well:has(.waiting-mark) { padding-bottom: 1.2rem; }
.well.gap { border: 2px dashed var(--destructive); }

.gap-mark, .waiting-mark {
  position: absolute;
  inset: auto 1px 1px;
  border-radius: 0.3rem 0.3rem 1.1cqw 1.1cqw;
  background: var(--destructive-fill);
  color: var(--destructive-foreground);
  font-size: clamp(0.55rem, 1.6cqw, 0.75rem);
  font-weight: 700;
  line-height: 1.4;
  text-align: center;
  white-space: nowrap;
}

.waiting-mark { background: #ffe9a3; color: #3a2a00; }

.figure {
  width: 100%;
  font-size: clamp(1.05rem, 3.6cqw, 1.8rem);
  font-weight: 700;
  line-height: 1;
  text-align: center;
}

.tick {
  position: absolute;
  top: -0.3rem;
  right: -0.3rem;
  width: clamp(0.95rem, 2.8cqw, 1.4rem);
  height: auto;
  padding: 2px;
  border-radius: 50%;
  background: #17773f;
  color: white;
  stroke-width: 4;
}

/* A gap that has been counted is still a gap, so its tick isn't green. */
.gap:not(.placed) .tick { background: #6f6a62; }

/* While a bottle is open the box goes dark, so that its compartments light up. */
.box.dimmed {
  --plastic: 0.4 0.045;
  --lettering: 0.95 0.03;
  --floor: 0.3 0.025;
  border-color: #22262b;
  background: #22262b;
}

.dimmed .time { color: #c9ccd1; }
.dimmed .well.aside.gap, .dimmed .well.lit.gap { border-color: transparent; }
.dimmed :is(.aside, button) .gap-mark { background: #6d4846; color: white; }
.box .day, .well { transition: background-color 0.3s; }

.well.lit { background: #ffe9a3; box-shadow: 0 0 1.6cqw 1px #ffd54a99; color: #3a2a00; }

.well.next {
  z-index: 1;
  background: #fffbea;
  box-shadow: 0 0 0 3px #ffb300, 0 0 3cqw 0.7cqw #ffd54a;
}

.well.placed { background: #2c5842; color: white; }
.dimmed .well:focus-visible { outline: 3px solid white; outline-offset: 3px; }

@media (prefers-reduced-motion: no-preference) {
  .well.next, .box-notice.moved { animation: beckon 1s ease-in-out 4 alternate; }
  .well.placed .pill { animation: drop 0.3s ease-in; }
}

@keyframes beckon { to { box-shadow: 0 0 0 3px #ffb300, 0 0 1cqw 0.2cqw #ffd54a; } }
@keyframes drop { from { transform: translateY(-1.2rem) scale(1.8); } }

@container (width < 32rem) {
  .time span { display: none; }
  .box .times { padding-inline: 0; }
}
