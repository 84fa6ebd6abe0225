.badge { margin-inline-start: 0.5rem; }
.rocks :global(:is(th, td):first-child) { padding-inline-start: 0.5rem; }

/* In a narrow window, this leaves 130px for the names beside the other columns. */
.rocks :global(table) { width: max(100%, 1252px); }
