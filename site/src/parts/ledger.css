/* The names get all the room that the numbers leave, and wrap where that isn't enough. */
.ledger :global(table) { table-layout: auto; width: 100%; min-width: 0; }
.ledger :global(td.wrap) { min-width: 9rem; padding-block: 0.5rem; overflow-wrap: anywhere; }
.ledger :global(th), .ledger :global(th *) { white-space: normal; }
