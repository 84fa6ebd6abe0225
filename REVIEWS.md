# Reviews

## 2027-01-09, of 3e54847

### What was tried

It was the built page, in Chromium, with real clicks and keys. Touch was simulated.

- 260 random models, of up to six stages and 13 minerals, against a separate calculation. The balance
  by mineral, the score and whether a stage stops all agreed. Aiming at a rock made from a known
  setting always came within 0.01 in m of that setting, and "Try it" gave the score that it showed.
- 25 lab tables, typing and pasting in the grid, damaged and repeated team files, two tabs, the Back
  button, full storage, a damaged save, and widths from 320 to 1440 pixels.
- With 100 rocks and 30 explanations, the slowest step was a hint, at 1.3 s. With 500 it took 5 s.

### Bugs, worst first

1. **After a rename in a sorted grid, the next figures overwrite another rock.**
   - Input: on a fresh page, go to Rocks and click the heading "Sample" to sort. Click RR-2, and type
     `RR-12`, Tab, `50.2`, Tab, `1.31`, Tab.
   - Right: RR-12 has SiO₂ 50.20 and TiO₂ 1.31, and no other rock changes. That's what the same keys
     do in an unsorted grid, and the cursor does follow a rock that moves because a figure changed.
   - Seen: RR-12 moves to the bottom with its old figures. **RR-3** goes from 50.59 and 1.43 to 50.20
     and 1.31, and is saved and scored that way. There's no message, and its total still looks fine.
     Naming a new, blank rock in a sorted grid and typing its analysis overwrites a neighbor too.
2. **Just looking at another series takes away the download of unreadable work.**
   - Input: cut the last five characters off `notebook` in local storage, and load the page. It says
     "Download it before you change anything". Choose Cinder Lake from the series menu.
   - Right: the warning and its button stay. README.md offers the download "until the next change",
     and opening a series isn't one: Undo stays disabled. That menu is where a student would look for
     their missing series.
   - Seen: the practice series are saved over the work. The warning and the button go, and a reload
     doesn't bring them back. The text survives under `notebook.unread`, which the page never offers.
3. **A new name can go to the wrong series.**
   - Input: on a fresh page, open Cinder Lake, choose "Rename this series…" and type `Mine`. In a
     second tab, delete Cinder Lake. Back in the first, press Rename.
   - Right: no other series is renamed, since the dialog was about Cinder Lake.
   - Seen: Raven Ridge is renamed "Mine", with no message.
4. **On a touch screen, a share of 100.0 shows as "10…".** On a fresh page at 390 pixels, olivine in
   stage 1 reads "10… %". It should read 100.0, as it does with a mouse.

### For the owner to decide

- **Should a file from another place be warned of when no rock's name matches?** A file named "Raven
  Ridge", with only rocks A and B from elsewhere, joins Raven Ridge. Its team is ranked last on your
  rocks, with 5.1. The only sign is "added 1 new explanation and 2 new rocks, unticked".
- **Should a blank FeO beside an Fe₂O₃ count as none?** A table with both columns, and Fe₂O₃ 2.0 but
  FeO blank, gives FeO 1.80. The rock totals 91.90, so it's scored, and a basalt is called a basaltic
  andesite. The preview says only "Fe₂O₃ is converted to FeO". A blank in any other oxide is flagged.
- **Should more headings count as the sample's name?** With `No.,Sample number,SiO2,…`, the rocks are
  named 1, 2 and so on, so a second batch replaces the first. The preview does say "Not used: Sample
  number" and "This replaces your analysis of 1". With `Name,Sample,…`, Sample is dropped unmentioned.
- **Should a double click remove two rows?** One on RR-2's bin removes RR-2 and RR-3, with no message.
  One on an explanation's bin deletes the next team's as well. Undo brings them back, until a reload.
- **Should a decimal comma be accepted when it's typed?** An import reads `1,25`, but the grid refuses
  it, even in a German browser, and a stage's box refuses `12,5`.
- **Is it all right that a column by mineral can disagree with its heading?** With 2.5 g of 95% olivine
  and 5% quartz, from the ticket's rock A, quartz weighs 0.13 g and has 0.12 g of SiO₂, its only
  oxide. README.md allows it, but a student may copy both into a report.

## 2027-01-09, a second review, of bccef25

The code is the same as above, so that review's bugs are still open. This one looked elsewhere.

### What was tried

It was the built page, in Chromium. Touch was simulated, and no spreadsheet program was used.

- 120 random models with held shares, unticked rocks and any parent. All 798 rows of "Rock by rock"
  agreed with a separate calculation. Every score that was promised by 97 hints and 100 proposals
  came true, no held share moved, and 170 missing minerals each gave the m on their button.
- 33 more lab tables, with footnotes, titles, quotation marks and odd headings. Pasting blocks into
  the grid, leaving a cell or a stage's box half typed, Ctrl+Z, and typing past a held share.
- Eight teams' files at once, with 67 explanations in all. Blocked storage, scrolling by touch,
  extreme lavas, and Teams in dark mode.

### Bugs, worst first

1. **Pasting the same rocks in another order gives saved explanations a different parent.**
   - Input: on a fresh page, go to Rocks, click the name RR-1, and paste these rows, with tabs between
     the cells. They're the page's own figures, as they might come back from a sorted spreadsheet.

         RR-2 50.15 1.30 15.27 9.75  9.16 11.23 2.28 0.45 0.16
         RR-1 48.98 1.23 14.32 9.88 11.06 10.57 2.12 0.41 0.15

   - Right: every rock has the analysis that it had, so the standings stay at 70.5, 26.6 and 8.4.
     README.md says that a model's parent is whichever rock has its name. "Import a table" gets
     this right, with the same two rows.
   - Seen: the page says only "Changed 20 cells". Two teams' explanations are saved as starting from
     RR-2, and **Rock Hammers goes from first, with 70.5, to last, with 8.9**. With all nine rows in
     order of MgO, every team changes parent. Ticks go astray too: if RR-2 was unticked, it's now
     ticked, and RR-1 isn't. The claim that a renamed parent stays the parent allows all of this.
2. **Ditto marks in a pasted table give one rock another's analysis.**
   - Input: start a series, and paste this into "Import a table", with tabs between the cells.

         Sample Locality SiO2 TiO2 Al2O3 FeO   MgO   CaO   Na2O K2O  P2O5
         A      Cliff    48   1.2  14    10.86 12.28 10.86 2    0.6  0.2
         B      "        50   1.5  17.5  10    4     13.5  2.5  0.75 0.25
         C      "        55   1.8  15    10    3.5   8     3.5  1.5  0.4

   - Right: three rocks, with SiO₂ 50 for B. Or else a refusal, as there is with three such marks.
   - Seen: "Found 2 rocks. Not used: Locality." C is gone, and **B has all nine of C's figures**. It
     totals 98.70, so nothing is flagged. The count is the only sign.
3. **On a phone, scrolling the page changes the model.**
   - Input: on a fresh page, 390 pixels wide with touch, put a finger on the track of augite in stage
     2, four fifths of the way along, and swipe straight up.
   - Right: the page scrolls and nothing changes, as when the swipe starts on the mineral's name.
   - Seen: it scrolls, and augite jumps from 36.0% to 82.4%. That's saved, and the score falls from
     26.6 to 7.5. It happens across about the lower half of the slider. Check it on a real phone.
4. **An explanation can be saved with another series' model.** This is like bug 3 above, in a second
   dialog.
   - Input: on a fresh page, press "Save explanation", and type a team and an idea. In a second tab,
     open Cinder Lake and press "Start with CL-3", then open Raven Ridge and delete it. Back in the
     first, press Enter.
   - Right: nothing is saved in Cinder Lake, since the dialog was about Raven Ridge's model.
   - Seen: Cinder Lake gains an explanation with that team and idea, of 10 g of olivine from CL-3.

### For the owner to decide

- **Should one explanation be ranked twice, with two scores?** On a fresh page, download the file for
  other teams, rename RR-1 to RR1, and open the file. Rock Hammers' one model is now first with 72.9
  and second with 70.5. RR-1 came back unticked, so the file's copy is also scored on RR1, which is
  its own parent. README.md allows each step, but a team that spells its parent differently gains.
- **Should a rock that's off the alkali–silica diagram be pointed to?** A rhyolite of 76.9, 0.1, 11.6,
  1.0, 0.05, 0.5, 3.5, 4.2 and 0.01 is recalculated to 78.6% SiO₂, and isn't on it. Nor is a
  nephelinite with 39.5% SiO₂, or a phonolite with 16.7% alkalis. Only the last liquid gets an arrow.
- **Should a quotation mark stop a pasted table?** With tabs between the cells, a latitude such as
  `64°58'12"N` gets the whole table refused, though that column isn't used. The message does say to
  look for a stray quotation mark.
- **Should a third decimal be rounded in the grid?** An import rounds it, but the grid says "This
  isn't in the right format", without saying what is. Type `50.555` for RR-2's SiO₂ and click
  Crystallize, and the figure is dropped with no message.
