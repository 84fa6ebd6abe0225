.residuals :global(:is(th, td)) { padding-inline: 0.15rem; font-size: 0.8125rem; }

.residual {
  --tint: 14%;
  display: block;
  padding: 0.2rem 0.15rem;
  border-radius: 4px;
  color: var(--muted-foreground);
}

.over, .under {
  background: color-mix(in srgb, var(--tone) var(--tint), transparent);
  color: var(--foreground);
}

.over { --tone: var(--stage-2); }
.under { --tone: var(--stage-5); }
.far { --tint: 38%; font-weight: 700; }

/* The names take the spare room, and this lets them shrink to 64px before the table scrolls. */
.residuals :global(table) { min-width: 664px !important; }
