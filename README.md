# Crystals Out of the Melt

Could a series of lavas have come from one cooling magma? On this page, geology students crystallize
100 g of a parent, stage by stage, and trade the minerals' shares until the leftover liquid passes
through the rocks that they collected. It has no server, and saves its work in the browser.

It's written in Stet, whose pages are experimental. It has been tried only in Chromium.

    stet run --watch    # serves it at http://127.0.0.1:8080, and needs Node 22.15 or later
    stet test           # checks the code and runs its tests, most page tests in Chromium
    stet prove          # proves the claims
    stet release        # writes the site to site/dist

## Using it

- **Rocks.** Type the analyses into the grid, or import a lab's table. Untick a rock to leave it out
  of the score. The menu at the top has three invented practice series, and starts your own.
- **Crystallize.** Choose a parent, set how many grams each stage takes, and slide the shares. A lock
  holds one share while the rest are traded, and pointing at a mineral shows which way it drives the
  liquid. The page scores the fit, names the worst-matched oxide, and gives a hint if you ask.
- **Teams.** Save an explanation under your team's name, and swap files with other teams. All of
  them are scored on your rocks, ranked, and drawn on the same plots.

Undo takes back any change until the page is reloaded, or is changed in another tab. A run of moves
of one slider is one step.

## The rules, and what's proved

The rules are in site/src/rules, which has no vars or views. Masses are whole numbers, so no step of
crystallizing rounds anything. The proofs are about calls that return, and not about panics.

1. **For every oxide, the crystals and the liquid add up to the parent.** That's proved for every
   step along the path (melt.stet), where the parent is its analysis scaled to 100 g. It's also
   proved that a gram of any mix takes exactly a gram of oxides (mix.stet), and that each row of the
   mass balance still adds up after rounding, with every figure within 0.01 g (ledger.stet).
2. **The shares in a stage total exactly one hundred.** That's proved of every mix that the code can
   make. So is that a slider gets the share it asks for, as far as the held shares allow, and that
   it moves none of those (mix.stet). A saved notebook or a team's file is checked as it's read, and
   refused if it breaks this rule. That check, and that the other minerals give way in proportion,
   are only tested.
3. **Crystallizing stops, with the reason given, before any oxide would go below zero.** It's proved
   that none ever does, that every stage runs in full unless there's a reason, and that the reason
   is true: one more step of 0.1 g would take more of the named oxide than is left, or would start
   on the last gram of liquid (melt.stet).

It's also proved that each rock is paired with the nearest liquid on the path, that no oxide is
matched worse than the one that's named, that a smaller misfit never scores less, and that the
standings have every explanation once, with the highest score first. Those take the page's measure
of a miss as given. The measure itself, the recalculation to 100% and the choice of which rocks are
scored are only tested. A hint's score is checked on every call, by running its model.

Everything else is only tested: the plots and the other drawings, the rock names, the importer,
saving, Undo and the team files. The page tests read the figures back, and compare them with answers
that were worked out separately. Nothing checks the minerals' compositions against nature. They're
typical values, and it's proved only that each totals 100%.

## What the brief left open

- There are nine oxides, with all iron as FeO. MnO and volatiles are left out, and every rock is
  recalculated to 100%. A rock is plotted once it has all nine, and they total from 90 to 103.
- A stage's amount is in grams of the original 100 g, and not a percent of what's left. There are up
  to six stages, and those after one that stops don't run.
- Each of the 13 minerals has one fixed composition, and any of them may grow with any other.
- A miss is measured in tolerances, which differ by oxide and are listed under "Rock by rock". They
  are the page's own choice. The score is 100 / (1 + m² / 4), where m is the root mean square miss.
  The parent isn't scored, and the rocks may lie along the path in any order.
- Saving an explanation never replaces another. A team's file joins the open series if that has its
  name or all of its samples, then any series with its name, and otherwise becomes a new series. It
  never changes analyses that you already have.

## The code

site/src/notebook.stet holds what's saved, and bench.stet what follows from it. drawing/ works out
where things go in the pictures, and views/ draws them.

The tables, the grid, undo, dialogs, menus, tabs, toasts, tooltips, shortcuts, file buttons and icons
are Stet's own parts. These were left:

- extra/sortable, since stages are in the order of cooling. To put one in between, split a stage.
- extra/zoomable, since the plots already fit their axes to the rocks, and are read side by side.
- extra/panes, since the columns rearrange themselves on a narrow screen.
- widgets/range_slider, since each slider has just one thumb.
