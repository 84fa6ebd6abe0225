import test_tabs { BrowserTab, css, open_tab }
import ../helpers {
  choose, enter, import_table, open_rocks, paste_at, row_text, start_own_series, test_hill,
}
import ../rules/practice

with test_tabs

fn click_in_another_tab(control: Str) {
  other = open_tab("/")
  other.click("Rocks")
  other.click(control)
}

fn rows_shown(tab: BrowserTab) -> List<Text> { tab.texts(css(".rocks tbody tr:has(b)")) }

// Leaves one of A's cells open, with text that will move A past the other rocks once it's kept.
fn begin_moving_first_rock(tab: BrowserTab) {
  (heading, cell, text) = each(
    ("Sample", css(".rocks b", text: "A"), "Z"),
    ("SiO₂", css(".rocks td", text: "48.00"), "51"),
  )
  for _ in 0..each(1, 2) { tab.click(heading) }
  tab.click(cell)
  tab.press("f2")
  tab.type(css(".rocks input:focus"), text)
}

// Types a figure wherever the cursor is, and gives the K₂O of each rock that gets it. That tells
// the rocks apart whatever they're called: A has 0.60, B 0.75 and C 0.95.
fn type_a_figure(tab: BrowserTab) -> List<Text> {
  enter(tab, "7.77")
  rows_shown(tab).filter(row => row.contains(" 7.77 ")).map(row => Text(row.words().list()[8]))
}

test "after a rename in a sorted grid, the next figures go to the rock that was named" {
  set_time_limit(120s)
  tab = open_rocks(practice.raven_ridge())
  tab.click("Sample")
  var rows = rows_shown(tab)
  tab.click(css(".rocks b", text: "RR-2"))
  for text in ["RR-12", "50.2", "1.31"] { enter(tab, text) }
  _ = rows.remove(1)
  rows.push("RR-12 50.20 1.31 15.27 9.75 9.16 11.23 2.28 0.45 0.16 99.81 basalt")
  expect rows_shown(tab) == rows

  tab.click("Add a rock")
  tab.click("Sample")
  tab.click(css(".rocks b", text: "Rock 10"))
  for text in ["RR-0", "49"] { enter(tab, text) }
  rows.insert(0, "RR-0 49.00 49.00 Needs TiO₂, even if it's 0")
  expect rows_shown(tab) == rows
}

test "Enter goes to the rock that was below, even if a rename then sorts its own rock away" {
  set_time_limit(120s)
  tab = open_rocks(practice.raven_ridge())
  tab.click("Sample")
  tab.click(css(".rocks b", text: "RR-2"))
  for name in ["RR-12", "RR-30"] { enter(tab, name, then: "enter") }
  expect tab.texts(css(".rocks b"))
    == ["RR-1", "RR-4", "RR-5", "RR-6", "RR-7", "RR-8", "RR-9", "RR-12", "RR-30"]
  expect row_text(tab, ".rocks", 8).starts_with("RR-12 50.15 ")
  expect row_text(tab, ".rocks", 9).starts_with("RR-30 50.59 ")
}

test "the cursor stays with its rock, whatever moves or renames it" {
  set_time_limit(180s)
  tab = open_rocks(test_hill())
  begin_moving_first_rock(tab)
  tab.press("tab")
  match each("nothing", "undo", "redo", "remove another", "swap names") {
    "nothing" => {}
    "undo" => tab.press("ctrl+z")
    "redo" => for keys in ["ctrl+z", "ctrl+shift+z"] { tab.press(keys) }
    "remove another" => click_in_another_tab("Remove B")
    else => {
      other = open_tab("/")
      other.click("Rocks")
      paste_at(other, other.texts(css(".rocks b"))[0], "B\nZ\nA")
    }
  }

  expect type_a_figure(tab) == ["0.60"]
}

test "a click that ends an edit goes to the rock that was clicked, even if the rows then move" {
  set_time_limit(180s)
  tab = open_rocks(test_hill())
  begin_moving_first_rock(tab)
  (figure, potash) = each(("1.20", "0.60"), ("49.80", "0.95"))
  cell = css(".rocks td", text: figure)
  if each(true, false) { tab.click(cell) } else { tab.tap(cell) }
  expect type_a_figure(tab) == [potash]
}

test "a renamed rock that sorts far out of sight is scrolled to, and gets the next figure" {
  set_time_limit(120s)
  var hill = test_hill()
  for number in 0..100 {
    hill.rocks.push(Rock { ..hill.rocks[1], name: "D-{number}" })
  }

  tab = open_rocks(hill)
  tab.click("Sample")
  tab.click(css(".rocks b", text: "A"))
  enter(tab, "Z")
  expect tab.bounding_box(css(".rocks b", text: "Z")).overlaps(tab.bounding_box(css(".rocks")))
  expect type_a_figure(tab) == ["0.60"]
}

test "finishing a cell keeps what another tab has entered in that row meanwhile" {
  (first, second) = (open_rocks(test_hill()), open_tab("/"))
  first.click(css(".rocks td", text: "48.00"))
  first.press("f2")
  first.type(css(".rocks input:focus"), "47")
  second.click("Rocks")
  second.click(css(".rocks td", text: "12.28"))
  enter(second, "13")
  first.press("enter")
  expect row_text(second, ".rocks", 1).contains(" 47.00 1.20 14.00 10.86 13.00 ")
}

// A cell stays open while its text can't be read, until there's a click elsewhere in its own grid.
test "a cell that was left open changes only itself, whatever happened meanwhile" {
  set_time_limit(120s)
  tab = open_rocks(test_hill())
  tab.click(css(".rocks td", text: "12.28"))
  enter(tab, "13")
  tab.click(css(".rocks td", text: "48.00"))
  enter(tab, "4x7")

  match each("undo", "untick", "import", "remove another") {
    "undo" => tab.click("Undo")
    "untick" => click_in_another_tab("Score A")
    "import" => import_table(tab, "Sample,SiO2,MgO\nA,48,2")
    else => click_in_another_tab("Remove B")
  }

  before = tab.stored(:local, "notebook") else ""
  tab.type(css(".rocks input:not([type=checkbox])"), "47")
  tab.press("enter")
  expect tab.stored(:local, "notebook") == before.replace(`"sio2":48.00`, `"sio2":47.00`)
}

test "a cell that was left open is closed if another rock takes its rock's name" {
  (tab, other) = (open_rocks(test_hill()), open_tab("/"))
  tab.click(css(".rocks td", text: "48.00"))
  enter(tab, "4x7")
  expect tab.count(css(".rocks input:not([type=checkbox])")) == 1
  other.click("Rocks")
  paste_at(other, "A", "B\nA")
  expect tab.count(css(".rocks input:not([type=checkbox])")) == 0
  expect type_a_figure(tab) == ["0.60"]
}

test "a cell that was left open doesn't follow the student into another series" {
  tab = open_rocks(test_hill())
  start_own_series(tab, "Dry Creek")
  import_table(tab, "Sample,SiO2,MgO\nA,60,2")
  tab.click(css(".rocks td", text: "60.00"))
  enter(tab, "6x1")
  expect tab.count(css(".rocks input:not([type=checkbox])")) == 1
  choose(tab, "Test Hill")
  expect tab.count(css(".rocks input:not([type=checkbox])")) == 0
}
