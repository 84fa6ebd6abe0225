.results {
  display: grid;
  grid-template-columns: minmax(0, 1fr);
  gap: 0.6rem;
  align-content: start;
}

.results :global([role="tabpanel"]) { margin: 0; padding: 0; }

.key-parent {
  justify-self: center;
  width: 8px;
  height: 8px;
  background: var(--foreground);
  rotate: 45deg;
}

.key-path {
  height: 3px;
  background: linear-gradient(90deg, var(--stage-1) 33%, var(--stage-2) 0 66%, var(--stage-3) 0);
}

.key-proposed { border-top: 2px dashed var(--foreground); }
.key-tie { height: 1px; background: var(--muted-foreground); }
.key-arrow { text-align: center; }
.key-end { color: var(--stage-3); }

.score-strip {
  display: flex;
  justify-content: space-between;
  gap: 1rem;
  max-width: none;
  margin: 0;
  white-space: nowrap;
}

.score-strip .warning { overflow: hidden; font-size: 0.8125rem; text-overflow: ellipsis; }
@media (min-width: 760px) { .score-strip { order: -1; } }
@media (min-width: 1220px) { .score-strip { display: none; } }
