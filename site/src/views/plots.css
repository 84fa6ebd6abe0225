.plots {
  display: grid;
  grid-template-columns: repeat(auto-fill, minmax(max(10rem, 30%), 1fr));
  gap: 0.6rem;
}

.plot {
  margin: 0;
  padding: 0.45rem 0.5rem 0.3rem 0.2rem;
  background: var(--card);
  border: 1px solid var(--border);
  border-radius: var(--radius);
}

.plot > svg { display: block; width: 100%; overflow: visible; }

figcaption {
  display: flex;
  align-items: baseline;
  gap: 0.4rem;
  margin: 0;
  padding-left: 0.5rem;
  color: var(--foreground);
  white-space: nowrap;
}

figcaption small { color: var(--muted-foreground); }

.worst-plot { border-color: var(--primary); box-shadow: 0 0 0 1px var(--primary); }

.flag {
  margin-inline-start: auto;
  color: var(--primary-text);
  font-size: 0.75rem;
  font-weight: 700;
}

.key {
  display: grid;
  align-content: center;
  gap: 0.4rem;
  padding: 0 0.75rem;
  font-size: 0.8125rem;
}

.key ul { display: grid; margin: 0; padding: 0; list-style: none; }

.key :global(li) {
  display: grid;
  grid-template-columns: 1.5rem 1fr;
  align-items: center;
  gap: 0.4rem;
  margin: 0;
}

.key-rock {
  justify-self: center;
  width: 8px;
  height: 8px;
  border-radius: 50%;
  background: var(--foreground);
}

.picker {
  display: flex;
  flex-wrap: wrap;
  grid-column: 1 / -1;
  align-content: center;
  align-items: center;
  gap: 0.1rem 0.75rem;
  font-size: 0.8125rem;
}

.picker label { display: flex; align-items: center; gap: 0.5rem; white-space: nowrap; }
.picker select { max-width: 7rem; height: 1.9rem; min-height: 0; padding-block: 0; }
