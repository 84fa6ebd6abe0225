.split-bar { display: flex; min-width: 7rem; height: 0.7rem; overflow: hidden; border-radius: 3px; }
.split-bar i { background: var(--stage); }
.split-bar .still-liquid { background: var(--border); }
.balance :global(:is(th, td):last-child) { width: 28%; padding-inline-start: 1.25rem; }
