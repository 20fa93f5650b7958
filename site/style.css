@import "stet/look";
@import "./box.css";

@palette { color: #0f6f6a; gray: warm }

/* The type is large, since many people who fill a pill box don't see small print well. */
:root {
  --font-size: 1rem;
  --font-heading: "Iowan Old Style", Charter, Georgia, "Liberation Serif", serif;
  --radius: 0.7rem;
}

html, body { background: color-mix(in oklab, var(--sidebar), #d9a441 5%); }

h1, h2, h3 {
  overflow-wrap: anywhere;
  margin: 0;
  font-family: var(--font-heading);
  font-weight: 700;
}

h2 { font-size: 1.7rem; line-height: 1.15; }
h3 { font-size: 1.25rem; }
p { margin: 0; }

.page {
  display: grid;
  grid-template-columns: minmax(0, 1fr);
  gap: 1.25rem;
  max-width: 80rem;
  margin-inline: auto;
  padding: 1rem clamp(0.6rem, 2.5vw, 2rem) 2rem;
}

.bench { container-type: inline-size; display: grid; gap: 1rem; align-content: start; }

button:not(.primary, .danger, .ghost, .plain, .link, [role="tab"]) {
  box-shadow: inset 0 0 0 1px color-mix(in oklab, var(--input), transparent 45%);
}

button.large {
  height: auto;
  min-height: 3.2rem;
  padding-inline: 1.2rem;
  font-size: 1.08rem;
  font-weight: 600;
  white-space: normal;
}

/* Each screen has a column of words, and the box beside it. */
.screen {
  display: grid;
  grid-template-columns: minmax(0, 1fr);
  gap: 1.5rem 2rem;
  align-items: start;
}

@media screen and (width >= 60rem) {
  .screen {
    grid-template-columns: 24.5rem minmax(0, 1fr);
    grid-template-rows: auto 1fr;
    row-gap: 0.75rem;
  }

  .screen > .bench { grid-area: 1 / 2 / span 2; position: sticky; top: 1rem; }
}

.screen > .stack:not(.card) { gap: 1rem; }
.cards { display: grid; gap: 0.75rem; margin: 0; padding: 0; list-style: none; outline: none; }
.card.stack { gap: 0.75rem; padding: 1.1rem; }
.card > header { display: block; margin: 0; }

.card > .bottle-heading {
  --vial: 2.4rem;
  display: flex;
  flex-wrap: nowrap;
  align-items: center;
  gap: 0.9rem;
  overflow-wrap: anywhere;
}

.bottle-heading p { font-size: 0.9rem; }
.guide > button.large { width: 100%; }
.guide .bottle-heading { --vial: 3rem; }
.eyebrow { color: var(--primary-text); font-size: 0.9rem; font-weight: 700; }

.paper {
  padding: 0.7rem 0.9rem;
  border-radius: var(--radius);
  background: var(--muted);
  overflow-wrap: anywhere;
}

dialog.slips { display: block; width: 54rem; }
dialog.confirm p { white-space: pre-line; overflow-wrap: anywhere; }
.asks-with-list dialog.confirm { width: 42rem; }
.asks-with-list dialog.confirm > p { margin-top: 0.75rem; text-indent: 0.65em hanging each-line; }

/* One of the buttons takes the focus. They stay in view, so that a long question isn't scrolled. */
dialog.confirm:has(> h2 + p) { container-type: scroll-state; padding-bottom: 0; }

dialog.confirm > h2 + p + * {
  position: sticky;
  bottom: 0;
  margin-top: 0;
  padding-block: 1.25rem 1.5rem;
  background: inherit;
}

@container scroll-state(scrollable: bottom) {
  dialog.confirm > h2 + p + * { box-shadow: 0 -0.6rem 0.6rem -0.6rem var(--muted-foreground); }
}

.dose-list { display: grid; gap: 0.2rem; margin: 0; list-style: none; }
.dose-list li { display: flex; flex-wrap: wrap; justify-content: space-between; gap: 0 0.5rem; }

@media print {
  html, body { background: white; }
  button:not(.well), [role="tablist"], .screen-only { display: none; }
  dialog.slips { width: auto; }
  .page:has(> dialog.slips) > :not(dialog.slips) { display: none; }
  .cards { grid-template-columns: 1fr 1fr; }
  .card, .bench, .box { break-inside: avoid; }
}
