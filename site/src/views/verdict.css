.verdict { display: grid; gap: 0.6rem; }
.verdict p { margin: 0; }
.score { display: flex; align-items: center; gap: 0.8rem; }
.score h2 { margin: 0; font-size: 1.25rem; line-height: 1.15; }
.counted { color: var(--muted-foreground); }

.dial {
  --ring: var(--primary);
  display: grid;
  flex: none;
  place-content: center;
  width: 5.6rem;
  height: 5.6rem;
  border-radius: 50%;
  background: radial-gradient(closest-side, var(--card) 81%, transparent 83%), conic-gradient(var(--ring) var(--scored), var(--muted) 0);
  line-height: 1.1;
  text-align: center;
}

.dial.good { --ring: var(--good); }
.dial b { font-size: 1.6rem; font-variant-numeric: tabular-nums; }
.dial small { color: var(--muted-foreground); }

/* The sentence keeps its height as its words change, so that nothing below it jumps. */
.worst { min-height: 3lh; }

.misses { display: grid; gap: 1px; margin: 0; padding: 0; list-style: none; font-size: 0.875rem; }

.misses li {
  display: grid;
  grid-template-columns: 2.9rem 1fr 2.9rem;
  align-items: center;
  margin: 0;
}

.track { position: relative; height: 0.55rem; border-radius: 3px; background: var(--muted); }
.track i { display: block; height: 100%; border-radius: inherit; background: var(--good); }

.track::after {
  content: "";
  position: absolute;
  inset: -0.45rem auto -0.45rem var(--tolerance);
  border-left: 1px solid var(--muted-foreground);
}

.beyond i { background: var(--stage-1); }
.worst-oxide { color: var(--primary-text); font-weight: 700; }
.worst-oxide i { background: var(--primary); }
.times { font-variant-numeric: tabular-nums; text-align: end; }

.buttons { display: grid; grid-template-columns: auto 1fr; gap: 0.5rem; }

/* In a short window, this leaves room for the chamber below. */
@media (max-height: 860px) {
  .verdict { gap: 0.4rem; }
  .dial { width: 4.8rem; height: 4.8rem; }
  .dial b { font-size: 1.35rem; }
  .misses { line-height: 1.15; }
}
