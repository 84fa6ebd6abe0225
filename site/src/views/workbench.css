.bench { display: grid; grid-template-columns: 22.5rem minmax(0, 1fr) 18.5rem; gap: 1rem; align-items: start; }
.aside { display: grid; gap: 0.6rem; }
.lead { max-width: none; margin: 0 0 0.6rem; }
