.top { display: flex; align-items: center; gap: 0.5rem 1.5rem; padding: 0.45rem 1rem; background: #211a17; color: #f3e9df; color-scheme: dark; }
.top h1 { margin: 0; font-size: 1.35rem; white-space: nowrap; }
.top em { color: #ff9a4d; }
.top :global([role="tablist"]) { border: 0; box-shadow: none; }
.tools { display: flex; gap: 0.5rem; min-width: 0; margin-inline-start: auto; }
.undo { display: flex; }

main { max-width: 110rem; margin-inline: auto; padding: 0.75rem 1rem 1rem; }
main > :global([role="tabpanel"]) { margin: 0; padding: 0; }
