# Crystals Out of the Melt

Could a series of lavas have come from one cooling magma? On this page, geology students crystallize
100 g of a parent, stage by stage, and trade the minerals' shares until the leftover liquid passes
through the rocks that they collected. It has no server, and saves its work in the browser.

It's written in Stet, whose pages are experimental. It has been tried only in Chromium, and touch
has only been simulated.

    stet run --watch    # serves it at http://127.0.0.1:8080, and needs Node 22.15 or later
    stet test           # checks the code and runs its tests, most page tests in Chromium
    stet prove          # proves the claims
    stet release        # writes the site to site/dist

## Using it

- **Rocks.** Type the analyses into the grid, or import a lab's table. Untick a rock to leave it out
  of the score. The menu at the top has three invented practice series, and starts your own.
- **Crystallize.** Choose a parent, set how many grams each stage takes, and slide the shares. A lock
  holds one share while the rest are traded, and pointing at a mineral shows which way it drives the
  liquid. The page scores the fit, names the worst-matched oxide, and gives a hint if you ask. To
  find a rock on the plots, point at it or choose it under "Pick out". Where the last liquid is
  outside a plot, an arrow at the edge points to it, with each figure that's off its axis.
- **Mass balance.** It shows where each oxide went, "By stage" or "By mineral". The second adds up
  each mineral over all the stages, and has a column for each one that has crystallized. The choice
  lasts until a reload. It isn't saved, and isn't a step of Undo.
- **Aim.** "Aim at…" proposes the amount and shares that bring a stage's end closest to one rock, by
  least squares, and draws that path dashed. If m is still over 1, it names up to three missing
  minerals that would each lower it by 0.1 or more. Nothing changes until "Try it".
- **Teams.** Save an explanation under your team's name, and swap files with other teams. All of
  them are scored on your rocks, ranked, and drawn on the same plots.

Undo takes back the last 200 changes, until the page is reloaded, or another tab changes or opens a
series. A run of moves of one slider is one step. Tabs share the work, but each has its own series
open. If the saved work can't be read, the page says so, and offers it as a download, through
reloads, until you really change something. Opening a series isn't a change.

## Limits

- The page can't tell a typing slip from another place. So a team's file with your series' name joins
  it even if the analyses differ, and its explanations are scored on yours. You're warned only if a
  rock with the same name differs. To keep two places apart, undo the opening, rename your series,
  and open the file again.
- In an imported table, a blank FeO beside an Fe₂O₃ makes the Fe₂O₃ all of the iron.
- A quotation mark that starts one cell's text, and another that ends a later cell's on the same line,
  can't be told from a quoted cell. So they're read as one, and that row's figures shift or are lost.
- Typed figures take a decimal point, and the grid takes two decimals at most.
- A double click on a bin may remove two rows.
- A rock that's spelled two ways is two rocks, so one explanation may be ranked twice.
- A rock outside the alkali–silica diagram isn't pointed to.
- If another tab deletes a series, a dialog that's open here acts on the series that takes its place.
- A browser that's killed may lose the last minute's work.
- Hints try only the nudges that are listed below, so a move of another size may still help.
- A proposal isn't always the true best of all settings in tenths. See "How near a proposal is".
- The tolerances and the minerals are typical values, which no geologist has checked.

## The rules, and what's proved

The rules are in site/src/rules, which has no vars or views. Masses are whole numbers, so no step of
crystallizing rounds anything.

1. **For every oxide, the crystals and the liquid add up to the parent,** which is its analysis
   scaled to 100 g. That's proved for every step along the path, and so is that each step takes
   exactly 0.1 g (melt.stet). Each row of the mass balance still adds up after rounding, and every
   figure in it is within 0.01 g of the true mass (ledger.stet).
2. **The shares in a stage total exactly one hundred.** That's proved of every mix that the code can
   make. It's also proved that a slider gets the share it asks for, as far as the held shares allow.
   The other free shares give way in proportion, and no other held share or stage changes (mix.stet,
   model.stet). A saved notebook or a team's file is checked as it's read, and refused if its shares
   don't add up.
3. **Crystallizing stops, with the reason given, before any oxide would go below zero.** It's proved
   that none ever does, that every stage runs in full unless there's a reason, and that the reason
   is true: one more step of 0.1 g would take more of the named oxide than is left, or would start
   on the last gram of liquid (melt.stet).

These are proved too. In them, m is the typical miss: the root mean square of the differences between
liquid and rock, measured in tolerances.

- **The path** comes from the chosen parent and its stages, and there is one whenever that rock is
  finished. Rocks and liquids are recalculated to 100%, to the nearest 0.001%. Just the ticked,
  finished rocks besides the parent are scored (series.stet, rock.stet, composition.stet).
- **The mass balance by mineral** has a column for just the minerals that have crystallized, in the
  order of their list. Each heading and cell is within 0.01 g of the true mass, and a mineral has
  0.00 of an oxide that it doesn't contain. Parent and Liquid are the same as by stage, each row adds
  up, and the headings add up to the crystals (ledger.stet).
- **The score** is 100 / (1 + m² / 4), rounded down to a tenth. It counts all nine oxides of every
  scored rock, each rock against the nearest liquid on the path. If every miss is within tolerance,
  it's at least 80. No oxide is matched worse than the one that's named, and the liquid is called
  too rich or too poor in it only if it is so on average (fit.stet).
- **The standings** have every explanation once, with its own path and score, and the highest first.
  A higher score gets a better place, and equal scores share one (standings.stet).
- **A hint** is the nudge that leaves the least m. It always brings the path closer to the rocks, and
  scores what it says. A model that has a score gets a hint just when some nudge raises the score as
  shown, or lowers m by at least 0.1 (hint.stet, fit.stet).
- **A proposal** changes just its own stage, which keeps its minerals, locks and held shares, and
  gains only the minerals that were chosen. That stage runs in full, and never ends further from the
  rock than it did. The proposal's path, score and last liquid are those of the proposed model.
  No move of 0.1 g, or of 0.1% between two free minerals, that runs in full is closer. There's a
  proposal whenever the stage is reached, and the rocks on offer are just the finished ones besides
  the parent (aim.stet, goal.stet).
- **The missing minerals** are the best three, in order, of those that the stage lacks and that lower
  m by at least 0.1. None is named unless m is over 1. Just the choosing is proved (aim.stet).
  Working out each mineral's m, and handing the choice to the proposal, are only tested.
- **Saving an explanation** replaces no other (series.stet).
- **A team's file** brings all of its explanations, and a rock for every name that you lack. It
  changes no analysis, tick, model or explanation that you had, nor any path or score that was shown.
  It joins a series only if that has the file's name, or most of the file's analyses. Its warning is
  about just the rocks that are finished on both sides and differ by more than a tolerance
  (handout.stet).
- **An import** changes only the rocks that it names, and each of those is there afterward
  (series.stet).
- **An edit to a rock** changes only the figures that were typed. Ticks and parents stay with their
  rocks, by the rule below for which rock is which. If the same rocks are there afterward, in any
  order, no tick moves and no model changes its parent (series.stet). That their order changes no
  score is only tested. So is that the grid gives your typing to the right rock.

The proofs stop at these places:

- **They don't show that your work is kept.** Saving in the browser, sharing it between tabs, and
  Undo are only tested.
- **They don't cover the page itself.** That it hands the rules the open series, and shows their
  answers in the right places and words, is only tested. The page tests read the figures back, and
  compare them with answers that were worked out separately.
- **They don't show that a rock arrives with the right figures.** Reading a lab's table is only
  tested. So are the figures, ticks and order of the rocks that an import or a team's file brings.
- **They don't rule out an error that stops a calculation,** except in crystallizing a finished rock.
  The scoring and the rest are tested for that, on strange rocks and by random use of the page.
- **They don't cover floating point.** So the residuals, Σr², the typical misses as they're shown,
  and the words "within tolerance" are only tested.
- **They take some things as given:** which field of a rock is which oxide, and when two names or
  two explanations count as the same. Those are tested.
- **Nothing checks the tolerances or the minerals against nature.** It's proved that each mineral
  totals 100%, and tested that the nine silicates with labels such as Fo₈₅ match them.

Everything else is only tested, including:

- the plots, the other drawings and the rock names
- that scrolling, opening a series, or switching the mass balance between stages and minerals, never
  changes or loses work
- that an imported rock has only the figures of its own row or column
- how a share is divided when its mineral is removed, or when the other minerals all have nothing
- that the grid accepts a good edit, that a team's file finds its series, and that no explanation is
  saved twice
- which of two equal nudges is the hint
- when a proposal says that nothing is closer or that its minerals lead away, and that "Try it" sets
  its model and nothing else

The path, the score, the proposals and the balance by mineral are also compared with slow models, on
generated stages (melt.tests, series.tests, aim.tests, ledger.tests).

## How near a proposal is

If no share can move, it's proved that the search finds the closest amount. That the proposal uses
the search's answer is only tested. If shares can move, search.stet solves the least squares in
floating point, and then looks for the best setting in tenths by branch and bound.

A search that finishes is within about 0.01 in m of the true best, since compositions are rounded to
0.001%. It gives up after 600 branches, with the best so far. None of that is proved, and this is
what's known:

- With two free minerals, it's tested to be within 0.01 of the best of all settings. With 2 to 13,
  it's tested to come within 0.05 of a rock that some setting reaches exactly (search.tests).
- In one trial, 3,000 random questions about the practice series and the six tholeiites in the tests
  were searched again with 20,000 branches. That lowered m by more than 0.01 for 71, by more than 0.1
  for four, and by 0.22 at most. All 71 had 11 or more minerals, and took over 59 g.

With 100 rocks, six stages and up to 13 minerals, the slowest of 16 proposals took 0.4 s in Chromium,
on four cores. No phone has been timed.

## What the brief left open

- There are nine oxides, with all iron as FeO. MnO and volatiles are left out, and every rock is
  recalculated to 100%. A rock is plotted once it has all nine, and they total from 90 to 103.
- Names of rocks and series are the same whatever their case. A model's parent is whichever rock has
  that name, even one that's entered later. A renaming that makes two explanations the same keeps one.
- The grid's cursor stays with its rock, wherever that sorts and whatever it's renamed. Enter moves to
  the rock that was below it. A cell that was left open closes if Undo or another tab renames its rock.
- An edit in the grid that changes only names is a renaming. If it changes figures too, a name that's
  there both before and after keeps its tick, and stays the parent of whatever started from it. A row
  is then renamed only if its old name is gone and its new name is new. Any other name counts as
  removed, or as added and ticked.
- Pasting whole rocks back, in any order, changes no score and no tick. So if two rocks have the very
  same figures, swapping their names counts as swapping their rows, and not as a renaming.
- A stage's amount is in grams of the original 100 g, and not a percent of what's left. There are up
  to six stages, and those after one that stops don't run.
- A swipe up or down from a stage's slider only scrolls. A tap sets the slider as the finger lifts,
  and a drag sets it once it has gone 16 pixels sideways.
- Each of the 13 minerals has one fixed composition, and any of them may grow with any other.
- A miss is measured in tolerances, which differ by oxide and are listed under "Rock by rock". They
  are the page's own choice. The score is 100 / (1 + m² / 4), where m is the root mean square miss.
  The rocks may lie along the path in any order.
- The bars of misses are full at six tolerances, or at the worst miss if that's more.
- A parent is never scored. A team whose parent is unticked is scored on every ticked, finished
  rock, which is one more than a team whose parent is ticked.
- A nudge moves one slider that isn't held by 0.5, 3 or 10, adds a mineral to a stage at 1.5% or
  10%, or adds a last stage with 5 g of one mineral. Of nudges that leave the same m, the hint is
  the first that's tried. If the score as shown wouldn't move, it gives m before and after.
- A stage can be aimed at any finished rock but the parent, unless an earlier stage has stopped. A
  proposal uses the stage's own minerals, moves no held share, and runs in full. No move of 0.1 g, or
  of 0.1% between two free minerals, is closer, and it never ends further from the rock than the
  stage did. Trying it gives just the figures that it showed, and changes nothing but that stage.
- A proposal's m is worked out as the score's is, from figures that are rounded to 0.001%, and its
  worst oxide is the one that's the most tolerances off. One with nothing to try still gives its
  figures and its dashed path, which starts at the aimed stage. A mineral that was chosen joins the
  stage even if a later choice takes its share to 0%.
- A proposal stays while you look at another screen. Any change to its series takes it away, even
  saving an explanation, and Undo doesn't bring it back.
- The mass balance by mineral counts the crystals that really formed, so a stage that stops counts
  as far as it ran. Any trace of a mineral gets a column, even if its heading rounds to 0.00 g.
- Its figures are rounded so that each row adds up to the parent, and the headings to the headline's
  crystals. Each is within 0.01 g, but isn't always the nearest hundredth, and a column may add up
  to a few hundredths more or less than its heading.
- A mass balance that's too wide scrolls inside its panel. The oxides stay in view, and so do the
  bars, unless the panel is under about 490 pixels wide.
- A series' name that doesn't fit the top bar is cut short with "…". Its menu has the whole name.
- In a lab's table, a dash or "n.d." counts as zero. A rock's total iron is used if it's more than
  zero, and otherwise its FeO and Fe₂O₃ are added up. A table is refused if it gives a rock two
  different figures under one heading, or if a rock's row runs past the headings.
- A row whose oxide cells are all blank, or are units such as "wt%" or "%", isn't a rock, even if it's
  named. It's skipped, and the preview counts it, unless it's wholly empty. The same goes for a column,
  where the rocks are in columns. Figures are always taken as weight percent, even under "ppm".
- Rocks are named from the first heading such as "Sample", "Sample #", "Sample number" or "Name", or
  else from the first column.
- With tabs between the cells, a quotation mark that's alone in a cell, or inside one, is plain text.
  With commas or semicolons, it gets the table refused. So does a mark that opens a cell and is never
  closed. A properly quoted cell is one cell, unless it looks like two stray marks that have run
  rows together or left a row short. Then the table is refused.
- Importing part of an analysis blanks the rest, after a warning, so two labs' figures never mix.
- Saving an explanation never replaces another. A team's file joins the open series if that has its
  name or its samples, then any series with its name, and otherwise becomes a new series. To have
  its samples, a series needs all their names, and more than half of the analyses within tolerance.
- A file that joins a series brings every rock whose name the series lacks, even one that you've
  removed or renamed. They go after yours, in the file's order, unticked, and arrive with the
  explanations as one step of Undo. A new series, or one with no rocks, takes the file's ticks too.
  The message counts the new rocks, unless the series is new as well.
- If a rock is finished both here and in the file, and differs as entered by more than the tolerance
  in any oxide, a warning stays until it's dismissed. It names the first five such rocks, in your
  order, and counts the rest.

## The code

site/src/notebook.stet holds what's saved, bench.stet what follows from it, and aiming.stet the
proposal that's showing. drawing/ works out where things go in the pictures, and views/ draws them.

The tables, the grid, undo, dialogs, menus, tabs, toasts, tooltips, shortcuts, file buttons and icons
are Stet's own parts. These were left:

- extra/sortable, since stages are in the order of cooling. To put one in between, split a stage.
- widgets/combobox, since the menu under "Aim at…" already finds a rock by its first letters.
- extra/zoomable, since the plots already fit their axes to the rocks, and are read side by side.
- extra/panes, since the columns rearrange themselves on a narrow screen.
- widgets/range_slider, since each slider has just one thumb.
