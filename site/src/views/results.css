.results { display: grid; grid-template-columns: minmax(0, 1fr); gap: 0.6rem; align-content: start; }
.results :global([role="tabpanel"]) { margin: 0; padding: 0; }
