import test_tabs { BrowserTab, css, open_tab }
import ../helpers {
  choose, import_table, open_rocks, open_with, paste_at, row_text, start_own_series, test_hill,
}
import ../rules/practice

with test_tabs

const first_figures = "48.98\t1.23\t14.32\t9.88\t11.06\t10.57\t2.12\t0.41\t0.15"
const second_figures = "50.15\t1.30\t15.27\t9.75\t9.16\t11.23\t2.28\t0.45\t0.16"

// Types into the current cell, and presses the key that moves to the next.
fn enter(tab: BrowserTab, text: Str, then: Str = "tab") {
  tab.press("f2")
  tab.type(css(".rocks input:focus"), text)
  tab.press(then)
}

fn click_in_another_tab(control: Str) {
  other = open_tab("/")
  other.click("Rocks")
  other.click(control)
}

fn rows_shown(tab: BrowserTab) -> List<Text> { tab.texts(css(".rocks tbody tr:has(b)")) }

// Each team that has a score, with that score and its parent.
fn standings(tab: BrowserTab) -> List<Text> {
  tab.click("Teams")
  (teams, points) = (tab.texts(css(".summary b")), tab.texts(css(".points")))
  stories = tab.texts(css(".summary small:not(.warning)"))
  List.filled_by(stories.size, at => "{teams[at]} {points[at]} {stories[at].cut(',').0}")
}

// Leaves one of A's cells open, with text that will move A past the other rocks once it's kept.
fn begin_moving_first_rock(tab: BrowserTab) {
  (heading, cell, text) = each(
    ("Sample", css(".rocks b", text: "A"), "Z"),
    ("SiO₂", css(".rocks td", text: "48.00"), "51"),
  )
  for _ in 0..each(1, 2) { tab.click(heading) }
  tab.click(cell)
  tab.press("f2")
  tab.type(css(".rocks input:focus"), text)
}

// Types a figure wherever the cursor is, and gives the K₂O of each rock that gets it. That tells
// the rocks apart whatever they're called: A has 0.60, B 0.75 and C 0.95.
fn type_a_figure(tab: BrowserTab) -> List<Text> {
  enter(tab, "7.77")
  rows_shown(tab).filter(row => row.contains(" 7.77 ")).map(row => Text(row.words().list()[8]))
}

test "a rock is typed in cell by cell, and is scored once it's finished" {
  tab = open_rocks(test_hill())
  tab.click("Add a rock")
  for text in ["D", "60", "1", "16", "6", "3", "6", "4", "2"] { enter(tab, text) }
  expect row_text(tab, ".rocks", 4)
    == "D 60.00 1.00 16.00 6.00 3.00 6.00 4.00 2.00 98.00 Needs P₂O₅, even if it's 0"
  tab.click("Crystallize")
  expect tab.is_visible("Scored on 2 rocks") and tab.count(css("[data-oxide=mgo] .rock")) == 3
  expect tab.has_text(css(".lead"), "1 rock isn't plotted.")
  tab.click("See why")
  tab.click(css(".rocks td", text: "98.00"))
  tab.press("left")
  enter(tab, "0")
  expect row_text(tab, ".rocks", 4).ends_with(" 2.00 0.00 98.00 andesite")
  tab.click("Crystallize")
  expect tab.is_visible("Scored on 3 rocks") and not tab.is_visible("See why")
}

test "a slipped decimal point is pointed out, and a negative number is refused" {
  tab = open_rocks(test_hill())
  tab.click(css(".rocks td", text: "48.00"))
  enter(tab, "4.8")
  expect row_text(tab, ".rocks", 1).ends_with(" 56.80 Total is under 90: check it")
  enter(tab, "-1")
  tab.press("escape")
  expect row_text(tab, ".rocks", 1).contains(" 4.80 1.20 ")
  tab.click("Crystallize")
  expect tab.is_visible("There's no score until you choose a parent.")
}

test "a third decimal keeps its cell open, and Escape leaves nothing to undo" {
  tab = open_rocks(practice.raven_ridge())
  tab.click(css(".rocks td", text: "50.15"))
  enter(tab, "50.555")
  expect tab.value(css(".rocks input:focus")) == "50.555"
  tab.press("escape")
  expect row_text(tab, ".rocks", 2).starts_with("RR-2 50.15 ") and tab.is_disabled("Undo")
}

test "a renamed parent is still the parent, and a name can't be used twice" {
  tab = open_rocks(test_hill())
  tab.click(css(".rocks b", text: "A"))
  enter(tab, "b")
  expect tab.is_visible("There's already a rock called “B”.")
  tab.click(css(".rocks b", text: "A"))
  enter(tab, "Dike")
  expect tab.is_visible(css(".rocks b", text: "Dike"))
  tab.click("Crystallize")
  expect tab.value("Start with 100 g of") == "Dike"
}

test "a rock that's left out is plotted but not scored, and a removal can be undone" {
  tab = open_rocks(test_hill())
  tab.click("Score C")
  tab.click("Remove B")
  expect tab.texts(css(".rocks b")) == ["A", "C"]
  tab.click("Undo")
  tab.click("Crystallize")
  expect tab.is_visible("Scored on 1 rock")
  expect tab.count(css("[data-oxide=mgo] [data-role=left_out]")) == 1
}

test "the checkbox and the button in a row work from the keyboard" {
  tab = open_rocks(test_hill())
  tab.click(css(".rocks b", text: "C"))
  for key in ["end", "left", "enter"] { tab.press(key) }
  expect not tab.is_checked("Score C")
  for key in ["right", "enter"] { tab.press(key) }
  expect tab.texts(css(".rocks b")) == ["A", "B"]
}

test "finishing a cell keeps what another tab has entered in that row meanwhile" {
  (first, second) = (open_rocks(test_hill()), open_tab("/"))
  first.click(css(".rocks td", text: "48.00"))
  first.press("f2")
  first.type(css(".rocks input:focus"), "47")
  second.click("Rocks")
  second.click(css(".rocks td", text: "12.28"))
  enter(second, "13")
  first.press("enter")
  expect row_text(second, ".rocks", 1).contains(" 47.00 1.20 14.00 10.86 13.00 ")
}

// A cell stays open while its text can't be read, until there's a click elsewhere in its own grid.
test "a cell that was left open changes only itself, whatever happened meanwhile" {
  set_time_limit(120s)
  tab = open_rocks(test_hill())
  tab.click(css(".rocks td", text: "12.28"))
  enter(tab, "13")
  tab.click(css(".rocks td", text: "48.00"))
  enter(tab, "4x7")

  match each("undo", "untick", "import", "remove another") {
    "undo" => tab.click("Undo")
    "untick" => click_in_another_tab("Score A")
    "import" => import_table(tab, "Sample,SiO2,MgO\nA,48,2")
    else => click_in_another_tab("Remove B")
  }

  before = tab.stored(:local, "notebook") else ""
  tab.type(css(".rocks input:not([type=checkbox])"), "47")
  tab.press("enter")
  expect tab.stored(:local, "notebook") == before.replace(`"sio2":48.00`, `"sio2":47.00`)
}

test "a cell that was left open is closed if another rock takes its rock's name" {
  (tab, other) = (open_rocks(test_hill()), open_tab("/"))
  tab.click(css(".rocks td", text: "48.00"))
  enter(tab, "4x7")
  expect tab.count(css(".rocks input:not([type=checkbox])")) == 1
  other.click("Rocks")
  paste_at(other, "A", "B\nA")
  expect tab.count(css(".rocks input:not([type=checkbox])")) == 0
  expect type_a_figure(tab) == ["0.60"]
}

test "a cell that was left open doesn't follow the student into another series" {
  tab = open_rocks(test_hill())
  start_own_series(tab, "Dry Creek")
  import_table(tab, "Sample,SiO2,MgO\nA,60,2")
  tab.click(css(".rocks td", text: "60.00"))
  enter(tab, "6x1")
  expect tab.count(css(".rocks input:not([type=checkbox])")) == 1
  choose(tab, "Test Hill")
  expect tab.count(css(".rocks input:not([type=checkbox])")) == 0
}

test "a wide window shows all of a long name, and the parent's badge beside it" {
  var hill = test_hill()
  hill.rocks[0].name = "Basaltic andesite"
  hill.model.parent = "Basaltic andesite"
  tab = open_with(hill)
  tab.resize(1440, 900)
  tab.click("Rocks")
  expect not tab.overflows_horizontally(css(".rocks td:has(.badge)"))
}

test "the names get all the room that's spare, and never less than 130 pixels" {
  tab = open_rocks(test_hill())
  tab.resize(390, 800)
  narrowest = tab.bounding_boxes(css(".rocks th")).map(box => box.width)
  expect narrowest[0] == 130.0
  for width in 800..=2000 by 200 {
    tab.resize(width, 900)
    widths = tab.bounding_boxes(css(".rocks th")).map(box => box.width)
    expect widths[0] >= 130.0 and widths[1..] == narrowest[1..]
    expect widths.sum() >= tab.bounding_box(css(".rocks > header")).width
  }
}

test "pasting the same rocks in another order keeps the parents, the scores and the ticks" {
  tab = open_rocks(practice.raven_ridge())
  tab.click("Score RR-2")
  paste_at(tab, "RR-1", "RR-2\t{second_figures}\nRR-1\t{first_figures}")
  expect tab.texts(css(".rocks b"))[..3] == ["RR-2", "RR-1", "RR-3"]
  expect tab.texts(css(".rocks td:has(.badge) b")) == ["RR-1"]
  expect tab.is_checked("Score RR-1") and not tab.is_checked("Score RR-2")
  tab.click("Score RR-2")
  expect standings(tab)
    == ["Rock Hammers 70.5 From RR-1", "Wet Boots 26.6 From RR-3", "Hand Lenses 8.4 From RR-1"]
}

test "pasted names are a renaming, but with new figures a name that's gone is removed" {
  tab = open_rocks(practice.raven_ridge())
  paste_at(tab, "RR-1", "RR-2\nRR-10")
  expect standings(tab)[0] == "Rock Hammers 70.5 From RR-2"
  tab.click("Undo")
  tab.click("Rocks")
  paste_at(tab, "RR-1", "RR-2\t{second_figures}\nRR-10\t{first_figures}")
  expect standings(tab) == ["Wet Boots 26.6 From RR-3"]
  expect tab.texts(css(".summary .warning"))
    == List.filled(2, "Its parent, RR-1, isn't among the finished rocks.")
}

test "swapping the names of two rocks with the same figures swaps their rows, ticks and all" {
  tab = open_tab("/")
  start_own_series(tab, "Dry Creek")
  lines: List<Text> = [
    "Sample,SiO2,TiO2,Al2O3,FeO,MgO,CaO,Na2O,K2O,P2O5",
    "A,48,1.2,14,10.86,12.28,10.86,2,0.6,0.2",
    "B,50,1.5,17.5,10,4,13.5,2.5,0.75,0.25",
    "C,50,1.5,17.5,10,4,13.5,2.5,0.75,0.25",
  ]
  import_table(tab, lines.join("\n"))
  tab.click("Score B")
  paste_at(tab, "B", "C\nB")
  expect tab.texts(css(".rocks b")) == ["A", "C", "B"]
  expect ["A", "C", "B"].map(name => tab.is_checked("Score {name}")) == [true, true, false]
}

test "after a rename in a sorted grid, the next figures go to the rock that was named" {
  set_time_limit(120s)
  tab = open_rocks(practice.raven_ridge())
  tab.click("Sample")
  var rows = rows_shown(tab)
  tab.click(css(".rocks b", text: "RR-2"))
  for text in ["RR-12", "50.2", "1.31"] { enter(tab, text) }
  _ = rows.remove(1)
  rows.push("RR-12 50.20 1.31 15.27 9.75 9.16 11.23 2.28 0.45 0.16 99.81 basalt")
  expect rows_shown(tab) == rows

  tab.click("Add a rock")
  tab.click("Sample")
  tab.click(css(".rocks b", text: "Rock 10"))
  for text in ["RR-0", "49"] { enter(tab, text) }
  rows.insert(0, "RR-0 49.00 49.00 Needs TiO₂, even if it's 0")
  expect rows_shown(tab) == rows
}

test "Enter goes to the rock that was below, even if a rename then sorts its own rock away" {
  set_time_limit(120s)
  tab = open_rocks(practice.raven_ridge())
  tab.click("Sample")
  tab.click(css(".rocks b", text: "RR-2"))
  for name in ["RR-12", "RR-30"] { enter(tab, name, then: "enter") }
  expect tab.texts(css(".rocks b"))
    == ["RR-1", "RR-4", "RR-5", "RR-6", "RR-7", "RR-8", "RR-9", "RR-12", "RR-30"]
  expect row_text(tab, ".rocks", 8).starts_with("RR-12 50.15 ")
  expect row_text(tab, ".rocks", 9).starts_with("RR-30 50.59 ")
}

test "the cursor stays with its rock, whatever moves or renames it" {
  set_time_limit(180s)
  tab = open_rocks(test_hill())
  begin_moving_first_rock(tab)
  tab.press("tab")
  match each("nothing", "undo", "redo", "remove another", "swap names") {
    "nothing" => {}
    "undo" => tab.press("ctrl+z")
    "redo" => for keys in ["ctrl+z", "ctrl+shift+z"] { tab.press(keys) }
    "remove another" => click_in_another_tab("Remove B")
    else => {
      other = open_tab("/")
      other.click("Rocks")
      paste_at(other, other.texts(css(".rocks b"))[0], "B\nZ\nA")
    }
  }

  expect type_a_figure(tab) == ["0.60"]
}

test "a click that ends an edit goes to the rock that was clicked, even if the rows then move" {
  set_time_limit(180s)
  tab = open_rocks(test_hill())
  begin_moving_first_rock(tab)
  (figure, potash) = each(("1.20", "0.60"), ("49.80", "0.95"))
  cell = css(".rocks td", text: figure)
  if each(true, false) { tab.click(cell) } else { tab.tap(cell) }
  expect type_a_figure(tab) == [potash]
}

test "a renamed rock that sorts far out of sight is scrolled to, and gets the next figure" {
  set_time_limit(120s)
  var hill = test_hill()
  for number in 0..100 {
    hill.rocks.push(Rock { ..hill.rocks[1], name: "D-{number}" })
  }

  tab = open_rocks(hill)
  tab.click("Sample")
  tab.click(css(".rocks b", text: "A"))
  enter(tab, "Z")
  expect tab.bounding_box(css(".rocks b", text: "Z")).overlaps(tab.bounding_box(css(".rocks")))
  expect type_a_figure(tab) == ["0.60"]
}
