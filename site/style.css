@import "stet/look";

@palette { color: #d9480f; gray: warm }

:root {
  --font-size: 14px;
  --font-heading: "Iowan Old Style", "Palatino Linotype", Palatino, Georgia, serif;
  --radius: 10px;
  --paper: light-dark(#f5f0e8, #14110f);
  --grid: light-dark(#efe9e0, #2a2522);

  /* The stages run from hot colors to cool ones. */
  --stage-1: light-dark(#d98a00, #ffc23d);
  --stage-2: light-dark(#e4451a, #ff7440);
  --stage-3: light-dark(#b5237f, #f267b5);
  --stage-4: light-dark(#6b45d1, #a98cff);
  --stage-5: light-dark(#1b6fd1, #5aabff);
  --stage-6: light-dark(#0b8a7d, #3dd1bd);
}

body { background: var(--paper); }

.stage-1 { --stage: var(--stage-1); }
.stage-2 { --stage: var(--stage-2); }
.stage-3 { --stage: var(--stage-3); }
.stage-4 { --stage: var(--stage-4); }
.stage-5 { --stage: var(--stage-5); }
.stage-6 { --stage: var(--stage-6); }
