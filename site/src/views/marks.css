.axes line { stroke: var(--grid); }
.axes rect { fill: none; stroke: var(--border); }
.axes text { fill: var(--muted-foreground); font-size: 11.5px; }
.axes .across { text-anchor: middle; }
.axes .up { text-anchor: end; }

.leg {
  fill: none;
  stroke: var(--stage);
  stroke-width: 3;
  stroke-linecap: round;
  stroke-linejoin: round;
}

.leg-end { fill: var(--card); stroke: var(--stage); stroke-width: 1.8; }
.proposed { fill: none; stroke: var(--foreground); stroke-width: 1.8; stroke-dasharray: 5 3.5; }
.proposed-end { fill: var(--card); stroke: var(--foreground); stroke-width: 1.4; }
.tie { stroke: var(--muted-foreground); stroke-width: 0.9; opacity: 0.75; }

.path-end path { fill: var(--stage); stroke: var(--foreground); stroke-width: 0.8; }

.path-end text {
  fill: var(--foreground);
  font-size: 11px;
  font-weight: 700;
  text-anchor: middle;
  dominant-baseline: central;
  paint-order: stroke;
  stroke: var(--card);
  stroke-width: 3;
  stroke-linejoin: round;
}

.dot { fill: var(--foreground); stroke: var(--card); stroke-width: 1.2; }
[data-role="left_out"] .dot { fill: var(--card); stroke: var(--muted-foreground); }
.droplet { fill: #ffd95a; stroke: #e4451a; stroke-width: 2.5; }
.halo { fill: transparent; }

.pointed .halo {
  fill: color-mix(in srgb, var(--stage-5) 25%, transparent);
  stroke: var(--stage-5);
  stroke-width: 1.5;
}

.pull {
  fill: var(--mineral);
  stroke: var(--foreground);
  stroke-width: 0.8;
  stroke-linejoin: round;
  pointer-events: none;
}
