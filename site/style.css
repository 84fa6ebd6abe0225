@import "stet/look";

@palette { color: #d9480f; gray: warm }

:root {
  --font-size: 14px;
  --font-heading: "Iowan Old Style", "Palatino Linotype", Palatino, Georgia, serif;
  --radius: 10px;
  --paper: light-dark(#f5f0e8, #14110f);
  --grid: light-dark(#efe9e0, #2a2522);
  --good: light-dark(#2b8a57, #4cc38a);

  /* The stages run from hot colors to cool ones. */
  --stage-1: light-dark(#d98a00, #ffc23d);
  --stage-2: light-dark(#e4451a, #ff7440);
  --stage-3: light-dark(#b5237f, #f267b5);
  --stage-4: light-dark(#6b45d1, #a98cff);
  --stage-5: light-dark(#1b6fd1, #5aabff);
  --stage-6: light-dark(#0b8a7d, #3dd1bd);
}

html, body { background: var(--paper); }

.panel {
  padding: 0.8rem;
  background: var(--card);
  border: 1px solid var(--border);
  border-radius: var(--radius);
}

/* A sheet is a panel with a heading, a few words and a table. */
.sheet {
  display: grid;
  grid-template-columns: minmax(0, 1fr);
  gap: 0.5rem;
  --row-background: var(--card);
}

.sheet :is(h2, p) { margin: 0; }
.sheet > header { display: flex; flex-wrap: wrap; align-items: center; gap: 0.5rem; }
.sheet > header hgroup { flex: 1 1 20rem; overflow-wrap: anywhere; }

.stage-1 { --stage: var(--stage-1); }
.stage-2 { --stage: var(--stage-2); }
.stage-3 { --stage: var(--stage-3); }
.stage-4 { --stage: var(--stage-4); }
.stage-5 { --stage: var(--stage-5); }
.stage-6 { --stage: var(--stage-6); }

.team-1 { --team: light-dark(#0f7fc2, #56b4f0); }
.team-2 { --team: light-dark(#dd5f0a, #ff9147); }
.team-3 { --team: light-dark(#12946a, #3fd0a0); }
.team-4 { --team: light-dark(#c2479a, #f085cc); }
.team-5 { --team: light-dark(#9a8200, #e3cd45); }
.team-6 { --team: light-dark(#6b45d1, #a98cff); }

[data-mineral="olivine"] { --mineral: #9bbf30; }
[data-mineral="iron_olivine"] { --mineral: #b09a2a; }
[data-mineral="augite"] { --mineral: #2f9469; }
[data-mineral="iron_augite"] { --mineral: #2a7f86; }
[data-mineral="orthopyroxene"] { --mineral: #b57b4a; }
[data-mineral="hornblende"] { --mineral: #5b7a3d; }
[data-mineral="calcic_plagioclase"] { --mineral: #8fa9c9; }
[data-mineral="sodic_plagioclase"] { --mineral: #b9b2d6; }
[data-mineral="alkali_feldspar"] { --mineral: #ee9d8c; }
[data-mineral="magnetite"] { --mineral: #686d78; }
[data-mineral="ilmenite"] { --mineral: #84608a; }
[data-mineral="apatite"] { --mineral: #35c2d4; }
[data-mineral="quartz"] { --mineral: #cdbfa5; }

.swatch {
  display: inline-block;
  flex: none;
  width: 0.7rem;
  height: 0.7rem;
  border-radius: 3px;
  background: var(--mineral);
}
