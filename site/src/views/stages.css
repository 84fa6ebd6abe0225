.stages { display: grid; gap: 0.6rem; align-content: start; outline: none; }
.parent { display: flex; align-items: center; gap: 0.6rem; white-space: nowrap; }
.parent select { flex: 1; min-width: 0; }

.stage {
  display: grid;
  gap: 0.1rem;
  padding: 0.4rem 0.5rem 0.4rem 0.75rem;
  background: var(--card);
  border: 1px solid var(--border);
  border-radius: var(--radius);
}

.stage header { display: flex; align-items: center; white-space: nowrap; }
.stage header > :global(button:not(.icon)) { padding-inline: 0.4rem; }

/* A touch screen's larger buttons would push the stage off the narrowest phones. */
@media (max-width: 359px) {
  .stage header { flex-wrap: wrap; }
  .stage header > :global(button:not(.icon)) { padding-inline: 0.15rem; }
}

.stage h2 {
  display: flex;
  flex: 1;
  align-items: center;
  gap: 0.5rem;
  margin: 0;
  font-size: 1.1rem;
}

.stage h2::before {
  content: "";
  width: 1.1rem;
  height: 4px;
  border-radius: 2px;
  background: var(--stage);
}

.control {
  display: grid;
  grid-template-columns: minmax(0, 1fr) auto 1.7rem 1.7rem;
  align-items: center;
  column-gap: 0.15rem;
}

.control button {
  width: 1.7rem;
  min-width: 0;
  height: 1.7rem;
  min-height: 0;
  color: var(--muted-foreground);
}

.control button[aria-pressed="true"] { color: var(--primary-text); }

.amount {
  --bar: var(--stage);
  margin-bottom: 0.25rem;
  padding-bottom: 0.3rem;
  border-bottom: 1px solid var(--border);
}

.part { --bar: var(--mineral); }
.part small { color: var(--muted-foreground); }

.total {
  display: flex;
  justify-content: space-between;
  margin: 0;
  padding: 0 3.75rem 0 0;
  color: var(--muted-foreground);
  font-size: 0.8125rem;
}

.alert { margin: 0.2rem 0.25rem 0.3rem 0; padding: 0.4rem 0.65rem; }
.unreached { margin: 0 0 0.3rem; color: var(--muted-foreground); font-style: italic; }
.add-stage { border: 1px dashed var(--input); background: none; box-shadow: none; }

.rich-in {
  margin-inline-start: auto;
  padding-inline-start: 1.25rem;
  color: var(--muted-foreground);
}
