.team-misses :global(:is(th, td)) { padding-inline: 0.2rem; }
.team { padding-inline-start: 0.5rem; border-inline-start: 4px solid var(--team); }
.miss { display: block; padding: 0.2rem 0.3rem; border-radius: 4px; }
.within { background: color-mix(in srgb, var(--good) 24%, transparent); }
