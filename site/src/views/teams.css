.teams { display: grid; grid-template-columns: repeat(2, minmax(0, 1fr)); gap: 1rem; align-items: start; }
.team-path { fill: none; stroke: var(--team); stroke-width: 2.2; stroke-linecap: round; stroke-linejoin: round; }
.key-team { height: 3px; background: var(--team); }
