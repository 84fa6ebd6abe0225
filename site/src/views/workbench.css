.lead { max-width: none; margin: 0 0 0.6rem; }

.bench {
  display: grid;
  grid-template-columns: minmax(0, 1fr);
  gap: 0.75rem 1rem;
  align-items: start;
}

.aside {
  display: grid;
  grid-template-columns: repeat(auto-fit, minmax(16rem, 1fr));
  gap: 0.6rem;
  grid-auto-rows: max-content;
  align-items: start;
}

/* On a phone, the plots are a strip that stays above the sliders. */
@media (max-width: 759px) {
  .bench > :global(.results) { order: -1; }

  .bench > :global(.results:has(.plots)) {
    position: sticky;
    top: 0;
    z-index: 2;
    padding-bottom: 0.4rem;
    background: var(--paper);
  }

  .bench :global(.plots) {
    display: flex;
    overflow-x: auto;
    padding: 1px;
    scroll-snap-type: x proximity;
  }

  .bench :global(.plots > *) { flex: 0 0 10.75rem; scroll-snap-align: start; }

  .bench :global(.plots > .key) {
    flex-basis: 15rem;
    gap: 0.2rem;
    font-size: 0.75rem;
    line-height: 1.2;
  }
}

/* On a tablet, the sliders stay in view beside the results. */
@media (min-width: 760px) and (max-width: 1219px) {
  .bench { grid-template-columns: 20.5rem minmax(0, 1fr); }

  .bench > :global(.stages) {
    position: sticky;
    top: 0.5rem;
    grid-row: span 2;
    max-height: calc(100dvh - 1rem);
    overflow-y: auto;
  }
}

/* With room for three columns, each scrolls by itself, and the plots shrink to fit the window. */
@media screen and (min-width: 1220px) {
  .bench { grid-template-columns: 22.5rem minmax(0, 1fr) 18.5rem; }

  .bench > :global(*) {
    max-height: max(100dvh - 6.75rem, 26rem);
    margin: -3px;
    padding: 3px;
    overflow-y: auto;
    scrollbar-width: thin;
  }

  .bench :global(.plot > svg) { max-height: max((100dvh - 18.25rem) / 3, 9rem); }
}
