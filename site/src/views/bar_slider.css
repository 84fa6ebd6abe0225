.bar { position: relative; height: 1.9rem; border-radius: 6px; background: linear-gradient(90deg, color-mix(in srgb, var(--bar) 48%, var(--card)) var(--filled), var(--muted) 0); }
.bar input { position: absolute; inset: 0; width: 100%; height: 100%; min-height: 0; margin: 0; padding: 0; border: 0; border-radius: inherit; background: none; appearance: none; cursor: ew-resize; touch-action: pan-y; }
.bar input:disabled { cursor: default; opacity: 0; }
.bar input::-webkit-slider-runnable-track { height: 100%; background: none; }
.bar input::-moz-range-track { background: none; }
.bar input::-webkit-slider-thumb { width: 6px; height: 100%; margin: 0; border: 0; border-radius: 3px; background: var(--bar); box-shadow: none; appearance: none; }
.bar input::-moz-range-thumb { width: 6px; height: 100%; border: 0; border-radius: 3px; background: var(--bar); }

.caption { position: absolute; inset: 0 0.65rem; display: flex; align-items: center; gap: 0.4rem; overflow: hidden; white-space: nowrap; pointer-events: none; }

.exact { display: flex; align-items: center; gap: 0.15rem; color: var(--muted-foreground); }
.exact input { width: 3.1rem; height: 1.9rem; min-height: 0; padding: 0 0.25rem; border-color: transparent; border-radius: 6px; background: none; box-shadow: none; color: var(--foreground); font-weight: 600; font-variant-numeric: tabular-nums; text-align: end; }
.exact input:is(:hover, :focus):enabled { border-color: var(--input); }
.exact input:invalid { border-color: var(--destructive); }
.exact span { width: 0.85rem; }
