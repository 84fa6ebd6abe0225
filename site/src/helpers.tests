// A small series for the page tests, whose figures are easy to work out by hand.
import json
import test_tabs { BrowserTab, css, open_blank_tab }
import ./rules/melt { Stage }
import ./rules/mix { Mix }
import ./rules/model { Model }
import ./rules/oxides { oxide_count }
import ./rules/rock { Name, Percent, Rock }
import ./rules/series { Series }

pub fn lava(name: Name, percents: [Percent; oxide_count]) -> Rock {
  Rock.analyzed(name, oxide => percents[Int(oxide)])
}

// Each analysis totals 100%. Taking 20 g of olivine out of A leaves exactly B.
// C is the same with 0.2% more K₂O, and that much less SiO₂. The model takes only 10 g.
pub fn test_hill() -> Series {
  Series {
    name: "Test Hill",
    rocks: [
      lava("A", [48.00, 1.20, 14.00, 10.86, 12.28, 10.86, 2.00, 0.60, 0.20]),
      lava("B", [50.00, 1.50, 17.50, 10.00, 4.00, 13.50, 2.50, 0.75, 0.25]),
      lava("C", [49.80, 1.50, 17.50, 10.00, 4.00, 13.50, 2.50, 0.95, 0.25]),
    ],
    model: Model { parent: "A", stages: [Stage { mix: Mix.only(:olivine), steps: 100 }] },
  }
}

pub fn open_with(series: Series) -> BrowserTab {
  tab = open_blank_tab()
  tab.store(:local, "notebook", "\{\"open\":0,\"shelf\":[{json.encode(series)}]}")
  tab.visit("/")
  tab
}

// The cells of a table's row, counting from 1, with a space between each two.
pub fn row_text(tab: BrowserTab, table: Str, row: Int) -> Text {
  cells = tab.texts(css("{table} tbody tr:nth-child({row} of :has(td + td)) :is(td, th)"))
  cells.filter(cell => not cell.is_blank()).join(" ")
}

pub fn save_as(tab: BrowserTab, team: Str, idea: Str) {
  tab.click("Save explanation")
  tab.type("Your team", team)
  tab.type("The idea, in a few words", idea)
  tab.click("Save")
}

// The sizes of the pieces of a bar, which are the children of `bar`.
pub fn piece_sizes(tab: BrowserTab, bar: Str) -> List<Int?> {
  List.filled_by(tab.count(css("{bar} > *")), at => {
    style = try tab.attribute(css("{bar} > :nth-child({at + 1})"), "style")
    style.replace("flex-grow:", "").replace(";", "").trim().to_int()
  })
}
