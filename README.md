# Crystals Out of the Melt

Could a series of lavas have come from one cooling magma? On this page, geology students choose one
rock as the parent, and crystallize 100 g of it, stage by stage. They trade the minerals' shares until
the leftover liquid passes through the rocks that they collected. The page scores the fit, names the
worst-matched oxide, and compares the teams' explanations. It has no server, and saves its work in
the browser.

It's written in Stet, whose pages are experimental. It has been tried only in Chromium, and touch
has only been simulated. Run these commands from the top of the project:

    stet run --watch    # serves it at http://127.0.0.1:8080, and needs Node 22.15 or later
    stet test           # checks the code and runs its tests, most page tests in Chromium
    stet prove          # proves the claims
    stet release        # writes the site to site/dist

## An example

The page opens on the first of three invented practice series. This example starts a series of your
own, and a test in site/src/app.tests follows it step by step.

1. Open the menu at the top, which says "Raven Ridge", and choose "Start your own series…". Type
   `Dry Creek`, and press Start.
2. You're now on Rocks, where you could type the analyses into the grid. Instead, press "Import a
   table" and paste this. The preview says "Found 3 rocks." Press Import.

   ```
   Sample,SiO2,TiO2,Al2O3,FeO,MgO,CaO,Na2O,K2O,P2O5
   A,48,1.2,14,10.86,12.28,10.86,2,0.6,0.2
   B,50,1.5,17.5,10,4,13.5,2.5,0.75,0.25
   C,49.8,1.5,17.5,10,4,13.5,2.5,0.95,0.25
   ```

3. Go to Crystallize, and press "Start with A" to make A the parent. There's one stage, which takes
   10 g of olivine. It scores 5.0 out of 100, and the worst match is MgO, of which the liquid has
   too much.
4. Slide "Crystals that sink" to 20 g. The liquid's path now ends exactly on B, and the score is 81.6.
   The worst match is K₂O, since C has more of it than olivine alone can explain.
5. Press "Save explanation". Type `Picks` for your team and `Olivine alone` for the idea, and press
   Save. The page turns to Teams, where Picks is in first place with 81.6.

From there you can add minerals and stages, ask for a hint, or aim a stage at a rock. To compare your
explanations with another team's, press "Download for other teams" and "Open a team's file".

## The words used here

- A rock is **finished** once it has all nine oxides, and they total from 90 to 103.
- A **model** is a parent and its stages. An **explanation** is a model that's saved with a team's
  name and an idea. The **path** is what the liquid is made of after each 0.1 g of crystals.
- A **miss** is the difference between liquid and rock in one oxide, measured in **tolerances**. Those
  are the page's own choice, differ by oxide, and are listed under "Rock by rock".
- **m** is the typical miss, which is the root mean square of the misses. The page shows an m of 2 as
  "2.0×".

## The rules, and which are proved

Each subject below has the rules that are proved, for every input, and then those that are only
tested. The files that are named are in site/src/rules. "Where the proofs stop" applies to them all.

### Rocks

It's proved that rocks and liquids are recalculated to 100%, to the nearest 0.001% (rock.stet,
composition.stet). These are only tested:

- There are nine oxides, with all iron as FeO. MnO and volatiles are left out.
- A rock is plotted once it's finished. Unticking it leaves it out of the score.
- Names of rocks and series are the same whatever their case. A model's parent is whichever rock has
  that name, even one that's entered later.

### Editing in the grid

These are proved (series.stet, matching.stet):

- An edit changes only the figures that were typed.
- Ticks and parents stay with their rocks. An edit that changes only names is a renaming. If it
  changes figures too, a name that's there both before and after keeps its tick, and stays the parent
  of whatever started from it. A row is then renamed only if its old name is gone and its new name is
  new. Any other name counts as removed, or as added and ticked.
- If the same rocks are there afterward, in any order, no tick moves and no model changes its parent.
  So if two rocks have the very same figures, swapping their names counts as swapping their rows, and
  not as a renaming.

These are only tested:

- The grid accepts a good edit, and gives your typing to the right rock.
- Pasting whole rocks back, in any order, changes no score.
- A renaming that makes two explanations the same keeps one.
- The cursor stays with its rock, wherever that sorts and whatever it's renamed. Enter moves to the
  rock that was below it. A cell that was left open closes if Undo or another tab renames its rock.

### Importing a lab's table

It's proved that an import changes only the rocks that it names, and that each of those is there
afterward (series.stet). Reading the table is only tested, and so are the figures, ticks and order of
the rocks that it brings:

- An imported rock has only the figures of its own row or column.
- Importing part of an analysis blanks the rest, after a warning, so two labs' figures never mix.
- Rocks are named from the first heading such as "Sample", "Sample #", "Sample number" or "Name", or
  else from the first column.
- A dash or "n.d." counts as zero. Figures are always taken as weight percent, even under "ppm".
- A rock's total iron is used if it's more than zero, and otherwise its FeO and Fe₂O₃ are added up.
- A row whose oxide cells are all blank, or are units such as "wt%" or "%", isn't a rock, even if it's
  named. It's skipped, and the preview counts it, unless it's wholly empty. The same goes for a column,
  where the rocks are in columns.
- A table is refused if it gives a rock two different figures under one heading, or if a rock's row
  runs past the headings.
- With tabs between the cells, a quotation mark that's alone in a cell, or inside one, is plain text.
  With commas or semicolons, it gets the table refused. So does a mark that opens a cell and is never
  closed. A properly quoted cell is one cell, unless it looks like two stray marks that have run
  rows together or left a row short. Then the table is refused.

### Crystallizing

Masses are whole numbers, so no step of crystallizing rounds anything. These are proved, and the first
three are the rules that SPEC.md asks for:

- **For every oxide, the crystals and the liquid add up to the parent,** which is its analysis scaled
  to 100 g. That holds at every step along the path, and each step takes exactly 0.1 g (melt.stet).
- **The shares in a stage total exactly one hundred,** in every mix that the code can make (mix.stet).
- **Crystallizing stops, with the reason given, before any oxide would go below zero.** Every stage
  runs in full unless there's a reason, and the reason is true: one more step would take more of the
  named oxide than is left, or would start on the last gram of liquid (melt.stet).
- A lock holds one share while the rest are traded. A slider gets the share that it asks for, as far
  as the held shares allow. The other free shares give way in proportion, and no other held share or
  stage changes (mix.stet, model.stet).
- The path comes from the chosen parent and its stages, and there is one whenever that rock is
  finished (outcome.stet).

These are only tested:

- A stage's amount is in grams of the original 100 g, and not a percent of what's left. There are up
  to six stages, and those after one that stops don't run.
- Each of the 13 minerals has one fixed composition, and any of them may grow with any other.
- A removed mineral's share goes to the others. If the others in a trade all have nothing, they take
  equal portions.
- Saved work or a team's file is checked as it's read, and refused if its shares don't add up.
- A swipe up or down from a stage's slider only scrolls. A tap sets the slider as the finger lifts,
  and a drag sets it once it has gone 16 pixels sideways.

### The score

These are proved (outcome.stet, fit.stet):

- Just the ticked, finished rocks besides the parent are scored. So a team whose parent is unticked is
  scored on one more rock than a team whose parent is ticked.
- The score is 100 / (1 + m² / 4), rounded down to a tenth. If every miss is within tolerance, it's at
  least 80.
- It counts all nine oxides of every scored rock, each rock against the nearest liquid on the path. So
  the rocks may lie along the path in any order.
- No oxide is matched worse than the one that's named, and the liquid is called too rich or too poor
  in it only if it is so on average.

It's only tested that the bars of misses are full at six tolerances, or at the worst miss if that's
more.

### The plots

The plots, the other drawings and the rock names are only tested:

- Pointing at a mineral shows which way it drives the liquid.
- To find a rock on the plots, point at it or choose it under "Pick out".
- Where the last liquid is outside a plot, an arrow at the edge points to it, with each figure that's
  off its axis.

### The mass balance

It shows where each oxide went, "By stage" or "By mineral". The second adds up each mineral over all
the stages. These are proved (ledger.stet):

- Each row still adds up to the parent after rounding, and Parent and Liquid are the same either way.
- Every figure, and each mineral's heading, is within 0.01 g of the true mass. It isn't always the
  nearest hundredth, so a column may add up to a few hundredths more or less than its heading.
- By mineral, there's a column for just the minerals that have crystallized, in the order of their
  list. Any trace counts, even if its heading rounds to 0.00 g.
- The minerals' headings add up to the crystals in the headline, and a mineral has 0.00 of an oxide
  that it doesn't contain.

These are only tested:

- It counts the crystals that really formed, so a stage that stops counts as far as it ran.
- The choice of stages or minerals lasts until a reload. It isn't saved, and isn't a step of Undo.
- If it's too wide, it scrolls inside its panel. The oxides stay in view, and so do the bars, unless
  the panel is under about 490 pixels wide.

### Hints

A hint offers one nudge. A nudge moves one slider that isn't held by 0.5, 3 or 10, adds a mineral to a
stage at 1.5% or 10%, or adds a last stage with 5 g of one mineral. These are proved (hint.stet,
fit.stet):

- The hint is the nudge that leaves the least m. It always brings the path closer to the rocks, and
  scores what it says.
- A model that has a score gets a hint just when some nudge raises the score as shown, or lowers m by
  at least 0.1.

These are only tested:

- Of nudges that leave the same m, the hint is the first that's tried.
- If the score as shown wouldn't move, the hint gives m before and after.

### Aiming a stage at a rock

"Aim at…" proposes the amount and shares that bring a stage's end closest to one rock, by least
squares. It also names missing minerals, which you can choose to add. These are proved (aim.stet,
goal.stet):

- The rocks on offer are just the finished ones besides the parent. There's a proposal whenever the
  stage is reached, which it isn't if an earlier stage has stopped.
- A proposal changes just its own stage, which keeps its minerals, locks and held shares, and gains
  only the minerals that were chosen.
- That stage runs in full, and never ends further from the rock than it did. No move of 0.1 g, or of
  0.1% between two free minerals, that runs in full is closer.
- The proposal's path, score and last liquid are those of the proposed model.
- The missing minerals are the best three, in order, of those that the stage lacks and that lower m
  by at least 0.1. None is named unless m is over 1. Just this choosing is proved. Working out each
  mineral's m, and handing the choice to the proposal, are only tested.

These are only tested:

- Nothing changes until "Try it", which sets the proposal's model and nothing else. So it gives just
  the figures that were shown.
- The proposed path is dashed, and starts at the aimed stage.
- A proposal's m is worked out as the score's is, from figures that are rounded to 0.001%. Its worst
  oxide is the one that's the most tolerances off.
- A proposal may say that nothing is closer, or that its minerals lead away. Then there's nothing to
  try, but it still gives its figures and its path.
- A mineral that was chosen joins the stage even if a later choice takes its share to 0%.
- A proposal stays while you look at another screen. Any change to its series takes it away, even
  saving an explanation, and Undo doesn't bring it back.

#### How near a proposal is

If no share can move, it's proved that the search finds the closest amount. That the proposal uses
the search's answer is only tested. If shares can move, search.stet solves the least squares in
floating point, and then looks for the best setting in tenths by branch and bound.

A search that finishes is within about 0.01 in m of the true best, since compositions are rounded to
0.001%. It gives up after 600 branches, with the best so far. None of that is proved, and this is
what's known:

- With two free minerals, it's tested to be within 0.01 of the best of all settings. With 2 to 13,
  it's tested to come within 0.05 of a rock that some setting reaches exactly (search.tests).
- In one trial, 3,000 random questions about the practice series and the six tholeiites in the tests
  were searched again with 20,000 branches. That lowered m by more than 0.01 for 71, by more than 0.1
  for four, and by 0.22 at most. All 71 had 11 or more minerals, and took over 59 g.

With 100 rocks, six stages and up to 13 minerals, the slowest of 16 proposals took 0.4 s in Chromium,
on four cores. No phone has been timed.

### Explanations and standings

On Teams, every team's explanations are scored on your rocks, ranked, and drawn on the same plots.
These are proved (series.stet, standings.stet):

- Saving an explanation replaces no other.
- The standings have every explanation once, with its own path and score, and the highest first. A
  higher score gets a better place, and equal scores share one.

It's only tested that no explanation is saved twice.

### A team's file

These are proved (handout.stet):

- A file brings all of its explanations, and a rock for every name that you lack, even one that you've
  removed or renamed.
- It changes no analysis, tick, model or explanation that you had, nor any path or score that was
  shown.
- It joins a series only if that has the file's name, or most of the file's analyses.
- Its warning is about just the rocks that are finished on both sides, and differ as entered by more
  than the tolerance in some oxide.

These are only tested, as are the figures of the rocks that it brings:

- A file joins the open series if that has its name or its samples, then any series with its name, and
  otherwise becomes a new series. To have its samples, a series needs all their names, and more than
  half of the analyses within tolerance.
- Its new rocks go after yours, in the file's order, unticked, and arrive with the explanations as one
  step of Undo. A new series, or one with no rocks, takes the file's ticks too. The message counts the
  new rocks, unless the series is new as well.
- The warning stays until it's dismissed. It names the first five rocks that differ, in your order,
  and counts the rest.

### Series, saving and Undo

No proof shows that your work is kept. All of these are only tested:

- Undo takes back the last 200 changes, until the page is reloaded, or another tab changes or opens a
  series. A run of moves of one slider is one step.
- Tabs share the work, but each has its own series open.
- Scrolling, opening a series, or switching the mass balance between stages and minerals, isn't a
  change, and never loses work.
- If the saved work can't be read, the page says so, and offers it as a download, through reloads,
  until you really change something.
- A series' name that doesn't fit the top bar is cut short with "…". Its menu has the whole name.

## Where the proofs stop

- **They don't cover the page itself.** That it hands the rules the open series, and shows their
  answers in the right places and words, is only tested. The page tests read the figures back, and
  compare them with answers that were worked out separately.
- **They don't rule out an error that stops a calculation,** except in crystallizing a finished rock.
  The scoring and the rest are tested for that, on strange rocks and by random use of the page.
- **They don't cover floating point.** So the residuals, Σr², the typical misses as they're shown,
  and the words "within tolerance" are only tested.
- **They take some things as given:** which field of a rock is which oxide, and when two names or
  two explanations count as the same. Those are tested.
- **They don't check the tolerances or the minerals against nature.** Those are typical values, which
  no geologist has checked. It's proved that each mineral totals 100%, and tested that the nine
  silicates with labels such as Fo₈₅ match them.

Whatever isn't called proved here is only tested. The path, the score, the proposals and the balance
by mineral are also compared with slow models, on generated stages (melt.tests, outcome.tests,
aim.tests, ledger.tests).

## Limits

- Typed figures take a decimal point, and the grid takes two decimals at most.
- A double click on a bin may remove two rows.
- In an imported table, a blank FeO beside an Fe₂O₃ makes the Fe₂O₃ all of the iron.
- A quotation mark that starts one cell's text, and another that ends a later cell's on the same line,
  can't be told from a quoted cell. So they're read as one, and that row's figures shift or are lost.
- A rock outside the alkali–silica diagram isn't pointed to.
- Hints try only their own nudges, so a move of another size may still help.
- A proposal isn't always the true best of all settings in tenths. See "How near a proposal is".
- A rock that's spelled two ways is two rocks, so one explanation may be ranked twice.
- The page can't tell a typing slip from another place. So a team's file with your series' name joins
  it even if the analyses differ, and its explanations are scored on yours. You're warned only if a
  rock with the same name differs. To keep two places apart, undo the opening, rename your series,
  and open the file again.
- If another tab deletes a series, a dialog that's open here acts on the series that takes its place.
- A browser that's killed may lose the last minute's work.

## The code

The code is in site/src. The rules are in rules/, which has no vars or views. saved_work.stet keeps the
work in the browser, and notebook.stet has the open series, the ways to change it, and Undo.
bench.stet holds what follows from the work, and aiming.stet the proposal that's showing. drawing/
works out where things go in the pictures, and views/ draws them. Each file's tests are beside it, and
the helpers that they share are in helpers.tests.

The tables, the grid, undo, dialogs, menus, tabs, toasts, tooltips, shortcuts, file buttons and icons
are Stet's own parts. These parts were left out:

- extra/sortable isn't needed, since stages are in the order of cooling. To put one in between, split
  a stage.
- widgets/combobox isn't needed, since the menu under "Aim at…" finds a rock by its first letters.
- extra/zoomable isn't needed, since the plots fit their axes to the rocks, and are read side by side.
- extra/panes isn't needed, since the columns rearrange themselves on a narrow screen.
- widgets/range_slider doesn't fit, since each slider has just one thumb.
