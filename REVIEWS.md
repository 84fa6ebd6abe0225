# Reviews

## 2027-01-09, of 3e54847

### What was tried

It was the built page, in Chromium, with real clicks and keys. Touch was simulated.

- 260 random models, of up to six stages and 13 minerals, against a separate calculation. The balance
  by mineral, the score and whether a stage stops all agreed. Aiming at a rock made from a known
  setting always came within 0.01 in m of that setting, and "Try it" gave the score that it showed.
- 25 lab tables, typing and pasting in the grid, damaged and repeated team files, two tabs, the Back
  button, full storage, a damaged save, and widths from 320 to 1440 pixels.
- With 100 rocks and 30 explanations, the slowest step was a hint, at 1.3 s. With 500 it took 5 s.

### Bugs, worst first

1. **After a rename in a sorted grid, the next figures overwrite another rock.**
   - Input: on a fresh page, go to Rocks and click the heading "Sample" to sort. Click RR-2, and type
     `RR-12`, Tab, `50.2`, Tab, `1.31`, Tab.
   - Right: RR-12 has SiO₂ 50.20 and TiO₂ 1.31, and no other rock changes. That's what the same keys
     do in an unsorted grid, and the cursor does follow a rock that moves because a figure changed.
   - Seen: RR-12 moves to the bottom with its old figures. **RR-3** goes from 50.59 and 1.43 to 50.20
     and 1.31, and is saved and scored that way. There's no message, and its total still looks fine.
     Naming a new, blank rock in a sorted grid and typing its analysis overwrites a neighbor too.
2. **Just looking at another series takes away the download of unreadable work.**
   - Input: cut the last five characters off `notebook` in local storage, and load the page. It says
     "Download it before you change anything". Choose Cinder Lake from the series menu.
   - Right: the warning and its button stay. README.md offers the download "until the next change",
     and opening a series isn't one: Undo stays disabled. That menu is where a student would look for
     their missing series.
   - Seen: the practice series are saved over the work. The warning and the button go, and a reload
     doesn't bring them back. The text survives under `notebook.unread`, which the page never offers.
3. **A new name can go to the wrong series.**
   - Input: on a fresh page, open Cinder Lake, choose "Rename this series…" and type `Mine`. In a
     second tab, delete Cinder Lake. Back in the first, press Rename.
   - Right: no other series is renamed, since the dialog was about Cinder Lake.
   - Seen: Raven Ridge is renamed "Mine", with no message.
4. **On a touch screen, a share of 100.0 shows as "10…".** On a fresh page at 390 pixels, olivine in
   stage 1 reads "10… %". It should read 100.0, as it does with a mouse.

### For the owner to decide

- **Should a file from another place be warned of when no rock's name matches?** A file named "Raven
  Ridge", with only rocks A and B from elsewhere, joins Raven Ridge. Its team is ranked last on your
  rocks, with 5.1. The only sign is "added 1 new explanation and 2 new rocks, unticked".
- **Should a blank FeO beside an Fe₂O₃ count as none?** A table with both columns, and Fe₂O₃ 2.0 but
  FeO blank, gives FeO 1.80. The rock totals 91.90, so it's scored, and a basalt is called a basaltic
  andesite. The preview says only "Fe₂O₃ is converted to FeO". A blank in any other oxide is flagged.
- **Should more headings count as the sample's name?** With `No.,Sample number,SiO2,…`, the rocks are
  named 1, 2 and so on, so a second batch replaces the first. The preview does say "Not used: Sample
  number" and "This replaces your analysis of 1". With `Name,Sample,…`, Sample is dropped unmentioned.
- **Should a double click remove two rows?** One on RR-2's bin removes RR-2 and RR-3, with no message.
  One on an explanation's bin deletes the next team's as well. Undo brings them back, until a reload.
- **Should a decimal comma be accepted when it's typed?** An import reads `1,25`, but the grid refuses
  it, even in a German browser, and a stage's box refuses `12,5`.
- **Is it all right that a column by mineral can disagree with its heading?** With 2.5 g of 95% olivine
  and 5% quartz, from the ticket's rock A, quartz weighs 0.13 g and has 0.12 g of SiO₂, its only
  oxide. README.md allows it, but a student may copy both into a report.
