// What several files of tests share: first rocks and stages, and then ways to use the page.
import json
import test_tabs { BrowserTab, css, open_blank_tab, role }
import ./rules/apportion
import ./rules/goal { Goal }
import ./rules/melt { Stage, Steps }
import ./rules/minerals { Mineral }
import ./rules/mix { Mix, Share }
import ./rules/model { Model }
import ./rules/oxides { Amounts, oxide_count }
import ./rules/practice { lava }
import ./rules/rock { Hundredths, Name, Percent, Rock }
import ./rules/series { Series }
import ./saved_work { Notebook }

// This totals 100%, in hundredths.
pub const basalt = Amounts { values: [4900, 150, 1500, 1050, 1000, 1100, 230, 50, 20] }

// These are far stranger than any lava, and may be a single oxide.
pub fn strange_rock(name: Name, weights: [u8; oxide_count]) -> Rock {
  even = weights.all(weight => weight == 0)
  hundredths =
    apportion.apportion(10_000, weights.map(weight => if even { 1 } else { Int(weight) }))
  Rock.analyzed(name, oxide => Percent.of(Hundredths.units(hundredths[Int(oxide)])))
}

// Each analysis totals 100%. Taking 20 g of olivine out of A leaves exactly B.
// C is the same with 0.2% more K₂O, and that much less SiO₂. The model takes only 10 g.
pub fn test_hill() -> Series {
  Series {
    name: "Test Hill",
    rocks: [
      lava("A", [48.00, 1.20, 14.00, 10.86, 12.28, 10.86, 2.00, 0.60, 0.20]),
      lava("B", [50.00, 1.50, 17.50, 10.00, 4.00, 13.50, 2.50, 0.75, 0.25]),
      lava("C", [49.80, 1.50, 17.50, 10.00, 4.00, 13.50, 2.50, 0.95, 0.25]),
    ],
    model: Model { parent: "A", stages: [only(:olivine, 100)] },
  }
}

// These run from a basalt to a rhyolite, so a first try is very far from them.
pub fn far_series() -> Series {
  Series {
    name: "Far Fell",
    rocks: [
      lava("T-1", [47.07, 1.66, 14.86, 10.87, 8.52, 11.47, 2.24, 0.20, 0.18]),
      lava("T-2", [49.25, 2.69, 13.30, 13.64, 5.60, 10.10, 2.70, 0.40, 0.30]),
      lava("T-3", [49.80, 3.30, 12.70, 14.60, 4.70, 8.90, 2.90, 0.60, 0.45]),
      lava("T-4", [54.00, 2.50, 13.20, 12.15, 3.20, 6.80, 3.50, 1.10, 0.85]),
      lava("T-5", [61.80, 1.30, 14.00, 7.96, 1.30, 4.30, 4.40, 1.80, 0.44]),
      lava("T-6", [72.50, 0.25, 12.60, 2.67, 0.15, 1.20, 4.60, 3.30, 0.04]),
    ],
    model: Model { parent: "T-1", stages: [only(:olivine, 100)] },
  }
}

pub fn mix_of(shares: [(Mineral, Share)]) -> Mix {
  Mix.with_shares(shares) else panic("the shares don't total 100%")
}

pub fn only(mineral: Mineral, steps: Steps) -> Stage { Stage { mix: Mix.only(mineral), steps } }

// The second mineral has `share`, and the first has the rest. They may be the same mineral.
pub fn two_minerals(first: Mineral, second: Mineral, share: Share, steps: Steps) -> Stage {
  var mix = Mix.only(first)
  mix.add(second)
  mix.trade(second, share)
  Stage { mix, steps }
}

// What a first stage is up against, when it's aimed from the parent at the other rock.
pub fn goal_between(parent: Rock, target: Rock) -> Goal {
  Goal {
    liquid: melt.crystallize(parent.analysis(), []).parent,
    rock: target.sample()?.composition else panic("the rock isn't finished"),
  }
}

pub fn open_with(series: Series) -> BrowserTab {
  tab = open_blank_tab()
  tab.store(:local, "notebook", "\{\"open\":0,\"shelf\":[{json.encode(series)}]}")
  tab.visit("/")
  tab
}

pub fn saved_shelf(tab: BrowserTab) -> List<Series> {
  text = tab.stored(:local, "notebook") else return practice.all()
  (json.try_decode<Notebook>(text) else panic("the page saved this")).shelf
}

pub fn open_rocks(series: Series) -> BrowserTab {
  tab = open_with(series)
  tab.click("Rocks")
  tab
}

// Picks an item from the menu of series.
pub fn choose(tab: BrowserTab, item: Str) {
  tab.click(css(".shelf"))
  tab.click(item)
}

pub fn start_own_series(tab: BrowserTab, name: Str) {
  choose(tab, "Start your own series…")
  tab.type("Where are the lavas from?", name)
  tab.click("Start")
}

pub fn rename_open_series(tab: BrowserTab, name: Str) {
  choose(tab, "Rename this series…")
  tab.type("Where are the lavas from?", name)
  tab.click("Rename")
}

pub fn delete_open_series(tab: BrowserTab) {
  choose(tab, "Delete this series…")
  tab.click(role(:button, "Delete"))
}

pub fn preview_table(tab: BrowserTab, table: Str) {
  tab.click("Import a table")
  tab.type("Table of analyses", table)
}

pub fn import_table(tab: BrowserTab, table: Str) {
  preview_table(tab, table)
  tab.click("Import")
}

// Types into the grid's current cell, and presses the key that moves to the next.
pub fn enter(tab: BrowserTab, text: Str, then: Str = "tab") {
  tab.press("f2")
  tab.type(css(".rocks input:focus"), text)
  tab.press(then)
}

// Pastes into the grid, starting at this rock's name.
pub fn paste_at(tab: BrowserTab, name: Str, rows: Str) {
  tab.click(css(".rocks b", text: name))
  tab.paste(css(".rocks [aria-activedescendant]"), rows)
}

// The cells of a table's row, counting from 1, with a space between each two.
pub fn row_text(tab: BrowserTab, table: Str, row: Int) -> Text {
  cells = tab.texts(css("{table} tbody tr:nth-child({row} of :has(td + td)) :is(td, th)"))
  cells.filter(cell => not cell.is_blank()).join(" ")
}

// Raven Ridge's second stage starts with 11%, 36% and 53% of these.
pub fn second_stage(tab: BrowserTab) -> List<Text> {
  ["Olivine", "Augite", "Calcic plagioclase"].map(name => tab.value("{name} in stage 2, in %"))
}

pub fn save_as(tab: BrowserTab, team: Str, idea: Str) {
  tab.click("Save explanation")
  tab.type("Your team", team)
  tab.type("The idea, in a few words", idea)
  tab.click("Save")
}

pub fn aim_at(tab: BrowserTab, stage: Int, rock: Str) {
  tab.click("Aim stage {stage} at…")
  tab.click(role(:menuitem, rock))
}

// The sizes of the pieces of a bar, which are the children of `bar`.
pub fn piece_sizes(tab: BrowserTab, bar: Str) -> List<Int?> {
  List.filled_by(tab.count(css("{bar} > *")), at => {
    style = try tab.attribute(css("{bar} > :nth-child({at + 1})"), "style")
    style.replace("flex-grow:", "").replace(";", "").trim().to_int()
  })
}
