.classification { display: grid; gap: 0.6rem; }
figure { margin: 0; }
figcaption { margin: 0; color: var(--foreground); }
figcaption :is(small, p) { color: var(--muted-foreground); }
figcaption b { margin-inline-end: 0.4rem; }
figure > svg { display: block; width: 100%; }

.afm {
  display: grid;
  grid-template-columns: repeat(auto-fit, minmax(15rem, 1fr));
  align-items: center;
  gap: 1rem;
}

.field { fill: none; stroke: var(--input); stroke-width: 0.7; }
.divide { stroke-dasharray: 4 3; }
.field-name { fill: var(--muted-foreground); font-size: 10px; text-anchor: middle; }
.corner { fill: var(--foreground); font-size: 12px; font-weight: 700; text-anchor: middle; }
