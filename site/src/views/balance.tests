import test_tabs { BoundingBox, BrowserTab, css }
import ../helpers { aim_at, mix_of, only, open_with, piece_sizes, row_text, test_hill }
import ../rules/melt { Stage, Steps }
import ../rules/minerals { Mineral }
import ../rules/mix { Mix, Share }
import ../rules/model { Stages }

with test_tabs

fn three_stages() -> Stages {
  [
    only(:olivine, 50),
    Stage { mix: mix_of([(:calcic_plagioclase, 800), (:olivine, 200)]), steps: 250 },
    only(:magnetite, 20),
  ]
}

// The series has just the rocks A and B.
fn open_balance(stages: Stages) -> BrowserTab {
  var hill = test_hill()
  hill.rocks.truncate(2)
  hill.model.stages = stages
  tab = open_with(hill)
  tab.click("Mass balance")
  tab
}

// These are the headings between Parent and Liquid.
fn crystal_headings(tab: BrowserTab) -> List<Text> {
  headings = tab.texts(css(".balance thead th"))
  headings[2..headings.size - 2]
}

fn chosen(tab: BrowserTab) -> List<Text> { tab.texts(css(".balance [aria-pressed=true]")) }

// The mineral of each of the siblings that `selector` matches.
fn minerals_of(tab: BrowserTab, selector: Str) -> List<Text?> {
  List.filled_by(
    tab.count(css(selector)),
    at => tab.attribute(css("{selector}:nth-child({at + 1})"), "data-mineral"),
  )
}

fn expect_the_three_minerals(tab: BrowserTab) {
  expect tab.texts(css(".balance h2"))
    == ["100.0 g of parent = 32.0 g of crystals + 68.0 g of liquid"]
  expect tab.texts(css(".balance thead th")) == [
    "Oxide", "Parent", "Olivine, 10.00 g", "Calcic plagioclase, 20.00 g", "Magnetite, 2.00 g",
    "Liquid", "Where it went",
  ]
  expect List.filled_by(9, at => row_text(tab, ".balance", at + 1)) == [
    "SiO₂ 48.00 4.00 9.62 0.00 34.38",
    "TiO₂ 1.20 0.00 0.00 0.28 0.92",
    "Al₂O₃ 14.00 0.00 6.58 0.06 7.36",
    "FeO 10.86 1.43 0.10 1.61 7.72",
    "MgO 12.28 4.54 0.00 0.05 7.69",
    "CaO 10.86 0.03 3.24 0.00 7.59",
    "Na₂O 2.00 0.00 0.45 0.00 1.55",
    "K₂O 0.60 0.00 0.01 0.00 0.59",
    "P₂O₅ 0.20 0.00 0.00 0.00 0.20",
  ]
}

fn is_across(part: BoundingBox, whole: BoundingBox) -> Bool {
  whole.x <= part.x and part.x + part.width <= whole.x + whole.width
}

fn expect_whole_bars(tab: BrowserTab) {
  frame = tab.bounding_box(css(".balance .data-table"))
  expect is_across(frame, tab.bounding_box(css(".balance")))
  bars = tab.bounding_boxes(css(".split-bar"))
  expect bars.size == 9
  for bar in bars {
    expect bar.width >= 80.0 and is_across(bar, frame) and bar.y + bar.height <= 900.0
  }
}

test "the mass balance shows each oxide's grams, as far as the stages really ran" {
  tab = open_with(test_hill())
  tab.click("Mass balance")
  tab.click("Add a stage")
  tab.type("Crystals in stage 2", "50")

  // The second stage stops after 17 g. This olivine is 40% SiO₂ and 45.4% MgO.
  expect tab.is_visible("100.0 g of parent = 27.0 g of crystals + 73.0 g of liquid")
  expect row_text(tab, ".balance", 1) == "SiO₂ 48.00 4.00 6.80 37.20"
  expect row_text(tab, ".balance", 5) == "MgO 12.28 4.54 7.72 0.02"
  expect row_text(tab, ".balance", 8) == "K₂O 0.60 0.00 0.00 0.60"
  expect piece_sizes(tab, ".balance tr:nth-child(5) .split-bar") == [454, 772, 2]
  tab.click("Remove stage 2")
  expect row_text(tab, ".balance", 1) == "SiO₂ 48.00 4.00 44.00"
}

test "the mass balance opens by stage, and by mineral it adds up each one over the stages" {
  tab = open_balance(three_stages())
  expect chosen(tab) == ["By stage"]
  expect crystal_headings(tab) == ["= Stage 1", "+ Stage 2", "+ Stage 3"]
  tab.click("By mineral")
  expect chosen(tab) == ["By mineral"]
  expect_the_three_minerals(tab)
  tab.click("By stage")
  expect row_text(tab, ".balance", 1) == "SiO₂ 48.00 2.00 11.62 0.00 34.38"
}

test "the minerals' columns are in the order of their sheet, whichever crystallized first" {
  tab = open_balance([only(:magnetite, 20), only(:calcic_plagioclase, 200), only(:olivine, 100)])
  tab.click("By mineral")
  expect_the_three_minerals(tab)
}

test "the headings and the bars have the minerals' colors, with the liquid last" {
  tab = open_balance(three_stages())
  tab.click("By mineral")
  bar = ".balance tr:nth-child(4) .split-bar"
  expect piece_sizes(tab, bar) == [143, 10, 161, 772]
  expect minerals_of(tab, "{bar} > i") == ["olivine", "calcic_plagioclase", "magnetite", none]
  expect [3, 4, 5].map(
    column => tab.attribute(css(".balance th:nth-child({column}) .swatch"), "data-mineral")
  ) == ["olivine", "calcic_plagioclase", "magnetite"]
}

test "the table follows the sliders, and a mineral of which there's none has no column" {
  tab = open_balance(three_stages())
  tab.click("By mineral")
  tab.type("Crystals in stage 3", "4")
  expect crystal_headings(tab).last() == "Magnetite, 4.00 g"
  expect row_text(tab, ".balance", 4) == "FeO 10.86 1.43 0.10 3.22 6.11"
  tab.type("Crystals in stage 3", "0")
  expect crystal_headings(tab) == ["Olivine, 10.00 g", "Calcic plagioclase, 20.00 g"]
  tab.click("Add a mineral to stage 1")
  tab.click("Quartz")
  expect crystal_headings(tab) == ["Olivine, 10.00 g", "Calcic plagioclase, 20.00 g"]

  // When an earlier column goes, the later ones keep their own figures.
  tab.type("Quartz in stage 1", "100")
  tab.type("Olivine in stage 2", "0")
  expect crystal_headings(tab) == ["Calcic plagioclase, 25.00 g", "Quartz, 5.00 g"]
  expect row_text(tab, ".balance", 5) == "MgO 12.28 0.00 0.00 12.28"
  expect minerals_of(tab, ".balance tr:first-child .split-bar > i")
    == ["calcic_plagioclase", "quartz", none]
}

test "with no crystals, there are just the parent and the liquid" {
  tab = open_balance([only(:olivine, 0)])
  tab.click("By mineral")
  expect tab.texts(css(".balance thead th")) == ["Oxide", "Parent", "Liquid", "Where it went"]
  expect row_text(tab, ".balance", 1) == "SiO₂ 48.00 48.00"
}

test "a proposal doesn't show in the table until it's tried" {
  tab = open_balance([only(:olivine, 100)])
  tab.click("By mineral")
  aim_at(tab, 1, "B")
  expect crystal_headings(tab) == ["Olivine, 10.00 g"]

  // Switching doesn't take the proposal away.
  for choice in ["By stage", "By mineral", "Try it"] { tab.click(choice) }
  expect crystal_headings(tab) == ["Olivine, 20.00 g"]
  expect row_text(tab, ".balance", 5) == "MgO 12.28 9.08 3.20"
}

test "switching changes no work, and the choice lasts until a reload" {
  tab = open_balance(three_stages())
  tab.reload()
  (saved, keys, score) =
    (tab.stored(:local, "notebook"), tab.stored_keys(:local), tab.texts(css(".dial b")))
  tab.click("Mass balance")
  tab.click("By mineral")
  expect tab.is_disabled("Undo")
  expect score.size == 1 and tab.texts(css(".dial b")) == score
  expect tab.stored(:local, "notebook") == saved and tab.stored_keys(:local) == keys
  for place in ["Rocks", "Crystallize", "Plots", "Mass balance"] { tab.click(place) }
  expect_the_three_minerals(tab)
  tab.reload()
  tab.click("Mass balance")
  expect chosen(tab) == ["By stage"]
  expect crystal_headings(tab) == ["= Stage 1", "+ Stage 2", "+ Stage 3"]
}

test "with five or six stages, all the figures and bars are in view at 1440 pixels" {
  tab = open_balance(three_stages())
  tab.resize(1440, 900)
  tab.click("Split stage 1")
  tab.click("Split stage 4")
  for stages in [5, 6] {
    expect crystal_headings(tab).size == stages
    expect_whole_bars(tab)
    expect not tab.overflows_horizontally(css(".balance .data-table"))
    tab.click("By mineral")
    expect_whole_bars(tab)
    expect not tab.overflows_horizontally(css(".balance .data-table"))
    expect_the_three_minerals(tab)
    tab.click("By stage")
    if stages == 5 { tab.click("Split stage 3") }
  }
}

test "with every mineral, the figures scroll inside the panel, and the oxides stay in view" {
  set_time_limit(120s)
  shares: List<(Mineral, Share)> =
    Mineral.all.map(mineral => (mineral, if mineral == :apatite { 4 } else { 83 }))
  tab = open_balance(List.filled(6, Stage { mix: mix_of(shares), steps: 15 }))
  tab.click("By mineral")
  expect crystal_headings(tab).size == 13
  width = each(1440, 1280, 320)
  tab.resize(width, 900)
  (frame, oxide) =
    (css(".balance .data-table"), css(".balance tbody tr:first-child > :first-child"))
  expect tab.overflows_horizontally(frame) and not tab.overflows_horizontally(css("html"))
  if width > 320 { expect_whole_bars(tab) }

  (parent, start) = (css(".balance th", text: "Parent"), tab.bounding_box(oxide).x)
  tab.scroll_by(frame, 2000.0, 0.0)
  expect tab.bounding_box(parent).x < start and tab.bounding_box(oxide).x == start
  expect is_across(tab.bounding_box(css(".balance th", text: "Liquid")), tab.bounding_box(frame))
  if width > 320 { expect_whole_bars(tab) }
}
