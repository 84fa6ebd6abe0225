.split-bar { display: flex; min-width: 6rem; height: 0.7rem; overflow: hidden; border-radius: 3px; }
.split-bar i { background: var(--stage); }
.split-bar [data-mineral] { background: var(--mineral); }
.split-bar .still-liquid { background: var(--border); }

.balance { container-type: inline-size; }
.balance h2 { flex: 1 1 20rem; }
.balance :global(:is(th, td):not(:first-child)) { padding-inline: 0.4rem; }
.balance :global(:is(th, td):last-child) { width: 28%; padding-inline: 0.75rem 0.25rem; }

/* Headings that scroll would show through the table's own gutters, beyond the pinned columns. */
.balance :global(.data-table) { margin-inline: 0; padding-inline: 0; }

/* The figures scroll between the oxides and the bars, unless that would leave them little room. */
@container (min-width: 29rem) {
  .balance :global(:is(th, td):last-child) {
    position: sticky;
    inset-inline-end: 0;
    background: var(--row-background);
    border-inline-start: 1px solid var(--border);
  }
}

/* A mineral's name wraps above its weight, and its color goes below, to keep its column narrow. */
.balance :global(thead th) { padding-block: 0.3rem 0.8rem; vertical-align: bottom; }
.mineral { line-height: 1.25; white-space: normal; }
.mineral b { display: block; color: var(--foreground); white-space: nowrap; }
.mineral .swatch { display: block; width: 2.75rem; height: 0.35rem; margin: 0.2rem 0 -0.55rem auto; }
