.top { display: flex; align-items: center; gap: 1rem; padding: 0.5rem 1rem; }
.top h1 { margin: 0; font-size: 1.45rem; }
.undo { display: flex; margin-inline-start: auto; }
.bench { display: grid; grid-template-columns: 22.5rem minmax(0, 1fr) 18.5rem; gap: 1rem; align-items: start; padding: 0 1rem 1rem; }
.aside { display: grid; gap: 0.6rem; }
