import test_tabs { BrowserTab, css, open_tab }
import ../helpers {
  enter, import_table, open_rocks, open_with, paste_at, row_text, start_own_series, test_hill,
}
import ../rules/practice

with test_tabs

const first_figures = "48.98\t1.23\t14.32\t9.88\t11.06\t10.57\t2.12\t0.41\t0.15"
const second_figures = "50.15\t1.30\t15.27\t9.75\t9.16\t11.23\t2.28\t0.45\t0.16"

// Each team that has a score, with that score and its parent.
fn standings(tab: BrowserTab) -> List<Text> {
  tab.click("Teams")
  (teams, points) = (tab.texts(css(".summary b")), tab.texts(css(".points")))
  stories = tab.texts(css(".summary small:not(.warning)"))
  List.filled_by(stories.size, at => "{teams[at]} {points[at]} {stories[at].cut(',').0}")
}

test "a rock is typed in cell by cell, and is scored once it's finished" {
  tab = open_rocks(test_hill())
  tab.click("Add a rock")
  for text in ["D", "60", "1", "16", "6", "3", "6", "4", "2"] { enter(tab, text) }
  expect row_text(tab, ".rocks", 4)
    == "D 60.00 1.00 16.00 6.00 3.00 6.00 4.00 2.00 98.00 Needs P₂O₅, even if it's 0"
  tab.click("Crystallize")
  expect tab.is_visible("Scored on 2 rocks") and tab.count(css("[data-oxide=mgo] .rock")) == 3
  expect tab.has_text(css(".lead"), "1 rock isn't plotted.")
  tab.click("See why")
  tab.click(css(".rocks td", text: "98.00"))
  tab.press("left")
  enter(tab, "0")
  expect row_text(tab, ".rocks", 4).ends_with(" 2.00 0.00 98.00 andesite")
  tab.click("Crystallize")
  expect tab.is_visible("Scored on 3 rocks") and not tab.is_visible("See why")
}

test "a slipped decimal point is pointed out, and a negative number is refused" {
  tab = open_rocks(test_hill())
  tab.click(css(".rocks td", text: "48.00"))
  enter(tab, "4.8")
  expect row_text(tab, ".rocks", 1).ends_with(" 56.80 Total is under 90: check it")
  enter(tab, "-1")
  tab.press("escape")
  expect row_text(tab, ".rocks", 1).contains(" 4.80 1.20 ")
  tab.click("Crystallize")
  expect tab.is_visible("There's no score until you choose a parent.")
}

test "a third decimal keeps its cell open, and Escape leaves nothing to undo" {
  tab = open_rocks(practice.raven_ridge())
  tab.click(css(".rocks td", text: "50.15"))
  enter(tab, "50.555")
  expect tab.value(css(".rocks input:focus")) == "50.555"
  tab.press("escape")
  expect row_text(tab, ".rocks", 2).starts_with("RR-2 50.15 ") and tab.is_disabled("Undo")
}

test "a renamed parent is still the parent, and a name can't be used twice" {
  tab = open_rocks(test_hill())
  tab.click(css(".rocks b", text: "A"))
  enter(tab, "b")
  expect tab.is_visible("There's already a rock called “B”.")
  tab.click(css(".rocks b", text: "A"))
  enter(tab, "Dike")
  expect tab.is_visible(css(".rocks b", text: "Dike"))
  tab.click("Crystallize")
  expect tab.value("Start with 100 g of") == "Dike"
}

test "a rock that's left out is plotted but not scored, and a removal can be undone" {
  tab = open_rocks(test_hill())
  tab.click("Score C")
  tab.click("Remove B")
  expect tab.texts(css(".rocks b")) == ["A", "C"]
  tab.click("Undo")
  tab.click("Crystallize")
  expect tab.is_visible("Scored on 1 rock")
  expect tab.count(css("[data-oxide=mgo] [data-role=left_out]")) == 1
}

test "the checkbox and the button in a row work from the keyboard" {
  tab = open_rocks(test_hill())
  tab.click(css(".rocks b", text: "C"))
  for key in ["end", "left", "enter"] { tab.press(key) }
  expect not tab.is_checked("Score C")
  for key in ["right", "enter"] { tab.press(key) }
  expect tab.texts(css(".rocks b")) == ["A", "B"]
}

test "a wide window shows all of a long name, and the parent's badge beside it" {
  var hill = test_hill()
  hill.rocks[0].name = "Basaltic andesite"
  hill.model.parent = "Basaltic andesite"
  tab = open_with(hill)
  tab.resize(1440, 900)
  tab.click("Rocks")
  expect not tab.overflows_horizontally(css(".rocks td:has(.badge)"))
}

test "the names get all the room that's spare, and never less than 130 pixels" {
  tab = open_rocks(test_hill())
  tab.resize(390, 800)
  narrowest = tab.bounding_boxes(css(".rocks th")).map(box => box.width)
  expect narrowest[0] == 130.0
  for width in 800..=2000 by 200 {
    tab.resize(width, 900)
    widths = tab.bounding_boxes(css(".rocks th")).map(box => box.width)
    expect widths[0] >= 130.0 and widths[1..] == narrowest[1..]
    expect widths.sum() >= tab.bounding_box(css(".rocks > header")).width
  }
}

test "pasting the same rocks in another order keeps the parents, the scores and the ticks" {
  tab = open_rocks(practice.raven_ridge())
  tab.click("Score RR-2")
  paste_at(tab, "RR-1", "RR-2\t{second_figures}\nRR-1\t{first_figures}")
  expect tab.texts(css(".rocks b"))[..3] == ["RR-2", "RR-1", "RR-3"]
  expect tab.texts(css(".rocks td:has(.badge) b")) == ["RR-1"]
  expect tab.is_checked("Score RR-1") and not tab.is_checked("Score RR-2")
  tab.click("Score RR-2")
  expect standings(tab)
    == ["Rock Hammers 70.5 From RR-1", "Wet Boots 26.6 From RR-3", "Hand Lenses 8.4 From RR-1"]
}

test "pasted names are a renaming, but with new figures a name that's gone is removed" {
  tab = open_rocks(practice.raven_ridge())
  paste_at(tab, "RR-1", "RR-2\nRR-10")
  expect standings(tab)[0] == "Rock Hammers 70.5 From RR-2"
  tab.click("Undo")
  tab.click("Rocks")
  paste_at(tab, "RR-1", "RR-2\t{second_figures}\nRR-10\t{first_figures}")
  expect standings(tab) == ["Wet Boots 26.6 From RR-3"]
  expect tab.texts(css(".summary .warning"))
    == List.filled(2, "Its parent, RR-1, isn't among the finished rocks.")
}

test "swapping the names of two rocks with the same figures swaps their rows, ticks and all" {
  tab = open_tab("/")
  start_own_series(tab, "Dry Creek")
  lines: List<Text> = [
    "Sample,SiO2,TiO2,Al2O3,FeO,MgO,CaO,Na2O,K2O,P2O5",
    "A,48,1.2,14,10.86,12.28,10.86,2,0.6,0.2",
    "B,50,1.5,17.5,10,4,13.5,2.5,0.75,0.25",
    "C,50,1.5,17.5,10,4,13.5,2.5,0.75,0.25",
  ]
  import_table(tab, lines.join("\n"))
  tab.click("Score B")
  paste_at(tab, "B", "C\nB")
  expect tab.texts(css(".rocks b")) == ["A", "C", "B"]
  expect ["A", "C", "B"].map(name => tab.is_checked("Score {name}")) == [true, true, false]
}
