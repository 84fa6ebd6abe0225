.badge { margin-inline-start: 0.5rem; }
.rocks :global(:is(th, td):first-child) { padding-inline-start: 0.5rem; }
