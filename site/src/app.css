.top {
  display: flex;
  align-items: center;
  gap: 0.5rem 1.5rem;
  padding: 0.45rem 1rem;
  background: #211a17;
  color: #f3e9df;
  color-scheme: dark;
}

.top h1 { margin: 0; font-size: 1.35rem; white-space: nowrap; }
.top em { color: #ff9a4d; }
.top :global([role="tablist"]) { flex: none; border: 0; box-shadow: none; }
.shelf-slot { display: flex; min-width: 0; margin-inline: auto -1rem; }
.tools { display: flex; }

main { max-width: 110rem; margin-inline: auto; padding: 0.75rem 1rem 1rem; }
main > :global([role="tabpanel"]) { margin: 0; padding: 0; }

.unreadable { display: flex; flex-wrap: wrap; align-items: center; gap: 0.5rem 1rem; margin: 0 0 0.75rem; }
.unreadable p { max-width: none; margin: 0; }

@media (max-width: 759px) {
  .top { flex-wrap: wrap; gap: 0 0.5rem; padding: 0.45rem 0.75rem 0.1rem; }
  .top h1 { font-size: 1.15rem; }
  .tools { order: 1; margin-inline-start: auto; }
  .top > :global([role="tablist"]) { order: 2; min-width: 55%; }
  .shelf-slot { flex: 1 1 4rem; order: 3; justify-content: flex-end; margin: 0; }
  main { padding-inline: 0.6rem; }
}

@media (max-width: 359px) {
  .top { column-gap: 0.4rem; padding-inline: 0.5rem; }
  .top > :global([role="tablist"]) { gap: 0.75rem; }
}
