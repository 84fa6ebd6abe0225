.no-aim { margin: 0 0 0.3rem; color: var(--muted-foreground); font-size: 0.8125rem; }

.proposal {
  display: grid;
  grid-template-columns: minmax(0, 1fr);
  gap: 0.45rem;
  margin: 0.3rem 0.25rem 0.35rem 0;
  padding: 0.6rem 0.7rem;
  border: 1.5px dashed var(--stage);
  border-radius: 8px;
  background: color-mix(in srgb, var(--stage) 7%, transparent);
  outline: none;
  overflow-wrap: anywhere;
  scroll-margin: 0.75rem;
}

/* On a phone, the strip of plots covers the top of the window. */
@media (max-width: 759px) { .proposal { scroll-margin-top: 17rem; } }

.proposal :is(h3, p, ul, dl, li, dt, dd) { margin: 0; }
.proposal h3 { display: flex; align-items: center; gap: 0.4rem; font-size: 1rem; }
.proposal .alert { padding: 0.4rem 0.65rem; }
.finding { font-weight: 600; }

.shares { padding: 0; list-style: none; }
.shares li { display: flex; align-items: center; gap: 0.4rem; }
.shares b { margin-inline-start: auto; font-variant-numeric: tabular-nums; }

.figures {
  display: grid;
  grid-template-columns: auto minmax(0, 1fr);
  gap: 0.1rem 0.6rem;
  padding-top: 0.45rem;
  border-top: 1px solid var(--border);
  font-size: 0.8125rem;
}

.figures dt { color: var(--muted-foreground); font-weight: normal; }

.missing { display: flex; flex-wrap: wrap; gap: 0.3rem; padding-block: 0.45rem; border-block: 1px solid var(--border); }
.missing p { flex-basis: 100%; font-size: 0.8125rem; }
