/* It's always dark underground. */
.chamber {
  overflow: hidden;
  border-radius: var(--radius);
  background: #2b2320;
  color: #f3e9df;
  color-scheme: dark;
}

.chamber > svg { display: block; width: 100%; }

.melt-top { stop-color: color-mix(in oklch, #ffd95a calc(var(--heat) * 100%), #ff8a2b); }
.melt-bottom { stop-color: color-mix(in oklch, #ff6a1a calc(var(--heat) * 100%), #a3160e); }
.plume { fill: #ff8a2b; filter: blur(7px); opacity: 0.8; }
.country-rock { fill: #2b2320; fill-rule: evenodd; }
.mush { fill: #451c14; }
.band { fill: var(--stage); }
.crystal { fill: var(--mineral); stroke: #1c120e; stroke-width: 0.6; stroke-linejoin: round; }

.sinking { animation: sink 9s linear infinite; scale: 0.7; }
@keyframes sink { to { translate: 0 132px; rotate: 300deg; } }
@media (prefers-reduced-motion: reduce) { .sinking { animation-play-state: paused; } }

.replay { display: flex; align-items: center; gap: 0.6rem; padding: 0 0.8rem; }
.replay input { flex: 1; min-width: 0; accent-color: #ff8a2b; }
.left { min-height: 2lh; margin: 0.3rem 0.8rem 0.6rem; }
