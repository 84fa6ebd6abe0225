.teams {
  display: grid;
  grid-template-columns: repeat(auto-fit, minmax(min(36rem, 100%), 1fr));
  gap: 1rem;
  align-items: start;
}

.tables { display: grid; grid-template-columns: minmax(0, 1fr); gap: 0.6rem; }

.team-path {
  fill: none;
  stroke: var(--team);
  stroke-width: 2.2;
  stroke-linecap: round;
  stroke-linejoin: round;
}

.key-team { height: 3px; background: var(--team); }
