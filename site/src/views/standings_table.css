.standings { --row-background: var(--card); }
.standings :global(td:nth-child(3)) { grid-column: 1 / -1; }

@media (min-width: 640px) {
  .standings :global(:is(th, td)) { padding-inline: 0.5rem; }
  .standings :global(td:nth-child(3)) { width: 70%; }
}

.plot-box:checked {
  border-color: var(--team);
  background-color: var(--team);
  accent-color: var(--team);
}

.place { font-family: var(--font-heading); font-size: 1.4rem; }
.points { font-size: 1.15rem; }
.summary { display: grid; width: 100%; gap: 0.25rem; padding-block: 0.4rem; text-align: start; }
.summary small:not(.warning) { color: var(--muted-foreground); }
.actions { display: inline-flex; gap: 0.2rem; }

.core { display: flex; gap: 2px; height: 0.8rem; }
.core span { display: flex; overflow: hidden; border-radius: 3px; }
.core i { background: var(--mineral); }
:is(.core, .core-key) .liquid { background: var(--muted); }

.core-key {
  display: flex;
  flex-wrap: wrap;
  gap: 0.15rem 0.9rem;
  margin: 0;
  padding: 0;
  font-size: 0.8125rem;
  list-style: none;
}

.core-key li { display: flex; align-items: center; gap: 0.35rem; margin: 0; }
