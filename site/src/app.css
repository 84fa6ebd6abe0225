.top {
  display: flex;
  align-items: center;
  gap: 0.5rem 1.5rem;
  padding: 0.45rem 1rem;
  background: #211a17;
  color: #f3e9df;
  color-scheme: dark;
}

.top h1 { margin: 0; font-size: 1.35rem; white-space: nowrap; }
.top em { color: #ff9a4d; }
.top :global([role="tablist"]) { border: 0; box-shadow: none; }
.shelf-slot { display: flex; min-width: 0; margin-inline: auto -1rem; }
.tools { display: flex; }

main { max-width: 110rem; margin-inline: auto; padding: 0.75rem 1rem 1rem; }
main > :global([role="tabpanel"]) { margin: 0; padding: 0; }

.unreadable { display: flex; flex-wrap: wrap; align-items: center; gap: 0.5rem 1rem; margin: 0 0 0.75rem; }
.unreadable p { max-width: none; margin: 0; }

@media (max-width: 759px) {
  .top { flex-wrap: wrap; gap: 0 0.5rem; padding: 0.45rem 0.75rem 0.1rem; }
  .top h1 { font-size: 1.15rem; }
  .tools { order: 1; margin-inline-start: auto; }
  .top > :global([role="tablist"]) { flex: 1 0 55%; order: 2; }
  .shelf-slot { order: 3; max-width: 42%; margin: 0; }
  main { padding-inline: 0.6rem; }
}
