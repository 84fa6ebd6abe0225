.help { width: 38rem; max-width: calc(100vw - 2rem); }
ol { display: grid; gap: 0.35rem; padding-inline-start: 1.25rem; }
footer { display: flex; justify-content: end; }
