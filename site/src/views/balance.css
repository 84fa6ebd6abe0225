.split-bar { display: flex; min-width: 7rem; height: 0.7rem; overflow: hidden; border-radius: 3px; }
.split-bar i { background: var(--stage); }
.split-bar [data-mineral] { background: var(--mineral); }
.split-bar .still-liquid { background: var(--border); }
.balance :global(:is(th, td):last-child) { width: 28%; padding-inline-start: 1.25rem; }
.balance h2 { flex: 1 1 20rem; }

/* A mineral's name wraps above its weight, to keep its column narrow. */
.balance :global(thead th) { padding-block: 0.45rem; vertical-align: bottom; }
.mineral { line-height: 1.25; white-space: normal; }
.mineral b { display: block; color: var(--foreground); white-space: nowrap; }
.mineral .swatch { display: block; width: 100%; height: 0.35rem; margin-bottom: 0.25rem; }
