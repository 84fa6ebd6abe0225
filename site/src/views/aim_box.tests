import json
import test_tabs { BrowserTab, css, open_tab, role }
import ../helpers { aim_at, choose, far_series, mix_of, only, open_with, save_as, test_hill }
import ../rules/melt { Stage }
import ../rules/minerals { Mineral }
import ../rules/model { Model }
import ../rules/practice
import ../rules/series { Series }

with test_tabs

fn setting(tab: BrowserTab) -> List<Text> { tab.texts(css(".proposal :is(.taken, .shares li)")) }

// These are m, Σr², the worst oxide and the score.
fn figures(tab: BrowserTab) -> List<Text> { tab.texts(css(".proposal dd")) }

fn finding(tab: BrowserTab) -> List<Text> { tab.texts(css(".finding")) }

fn cautions(tab: BrowserTab) -> List<Text> { tab.texts(css(".proposal .alert")) }

fn missing(tab: BrowserTab) -> List<Text> { tab.texts(css(".missing button")) }

fn score(tab: BrowserTab) -> Text { tab.texts(css(".dial b")).join(" ") }

// A stage's amount, and then its shares.
fn sliders(tab: BrowserTab, stage: Int, minerals: [Str]) -> List<Text> {
  [tab.value("Crystals in stage {stage}, in g")]
    + minerals.map(name => tab.value("{name} in stage {stage}, in %"))
}

fn choices(tab: BrowserTab, stage: Int) -> List<Text> {
  tab.click("Aim stage {stage} at…")
  names = tab.texts(role(:menuitem))
  tab.press("escape")
  names
}

const third_stage = ["Iron augite", "Sodic plagioclase", "Magnetite"]

fn ridge_backward() -> Series {
  Series { ..practice.raven_ridge(), model: Model { ..Model.first_try(), parent: "RR-9" } }
}

fn tholeiites_with(minerals: [Mineral]) -> Series {
  var place = far_series()
  for mineral in minerals { place.model.stages[0].mix.add(mineral) }
  place
}

// This scores 69.77, which the page rounds down.
test "a proposal changes nothing until it's tried, and then gives just what it showed" {
  tab = open_tab("/")
  aim_at(tab, 3, "RR-9")
  expect tab.count(css(".stage-3 .proposal")) == 1
  expect setting(tab) == [
    "25.1 g, which is 49.2% of the stage's liquid",
    "Iron augite 38.2%",
    "Sodic plagioclase 46.7%",
    "Magnetite 15.1%",
  ]
  expect figures(tab)
    == ["8.1× now, 2.7× as proposed", "1.44", "TiO₂ +0.63, liquid − rock", "It would be 69.7"]
  expect score(tab) == "26.6" and tab.is_disabled("Undo")

  tab.click("Try it")
  expect sliders(tab, 3, third_stage) == ["25.1", "38.2", "46.7", "15.1"] and score(tab) == "69.7"
  expect tab.count(css(".proposal")) == 0
  aim_at(tab, 3, "RR-9")
  expect finding(tab) == ["Nothing is closer to RR-9 than this stage already is."]
  expect not tab.is_visible("Try it")
  tab.click("Undo")
  expect score(tab) == "26.6" and tab.is_disabled("Undo")
}

// It's a near tie: 19.9 g of 55.2% and 36.8% has the same m, to within 0.001.
test "a held share stays as it is, and stays held" {
  tab = open_tab("/")
  tab.click("Hold Magnetite in stage 3")
  aim_at(tab, 3, "RR-9")
  expect setting(tab) == [
    "19.8 g, which is 38.8% of the stage's liquid",
    "Iron augite 55.3%",
    "Sodic plagioclase 36.7%",
    "Magnetite (held) 8.0%",
  ]
  expect figures(tab)[0] == "8.1× now, 7.3× as proposed" and figures(tab)[3] == "It would be 28.9"
  tab.click("Try it")
  expect sliders(tab, 3, third_stage) == ["19.8", "55.3", "36.7", "8.0"]
  expect tab.attribute("Hold Magnetite in stage 3", "aria-pressed") == "true"
}

test "trying a proposal saves its stage, and changes no other stage, rock or explanation" {
  var ridge = practice.raven_ridge()
  ridge.model.stages[1].mix.hold(:augite, true)
  ridge.count_rock("RR-4", false)
  tab = open_with(ridge)
  aim_at(tab, 1, "RR-6")
  tab.click("Try it")
  ridge.model.stages[0].steps = 123
  expect (tab.stored(:local, "notebook") else "").contains(json.encode(ridge))
}

test "one mineral gets just an amount, even if the score would fall, or the rock isn't ticked" {
  tab = open_tab("/")
  aim_at(tab, 1, "RR-6")
  expect setting(tab) == ["12.3 g, which is 12.3% of the stage's liquid", "Olivine 100.0%"]
  expect figures(tab)[0] == "9.5× now, 9.4× as proposed" and figures(tab)[3] == "It would be 20.5"
  for control in ["Rocks", "Score RR-3", "Crystallize"] { tab.click(control) }
  aim_at(tab, 1, "RR-3")
  expect setting(tab) == ["11.1 g, which is 11.1% of the stage's liquid", "Olivine 100.0%"]
  expect figures(tab)[0].ends_with(" 0.2× as proposed") and missing(tab) == []
}

test "it avoids running out of an oxide, and says which later stage would stop" {
  stages: List<Stage> = [
    Stage { mix: mix_of([(:augite, 500), (:magnetite, 500)]), steps: 100 },
    only(:olivine, 100),
  ]
  tab = open_with(Series { ..far_series(), model: Model { parent: "T-5", stages } })
  aim_at(tab, 1, "T-6")
  expect setting(tab)
    == ["14.5 g, which is 14.5% of the stage's liquid", "Augite 49.7%", "Magnetite 50.3%"]
  expect figures(tab)[0].ends_with(" 11.4× as proposed")
  expect cautions(tab) == ["Stage 2 would stop after 0.0 g: any more would take MgO below zero."]
  tab.click("Try it")
  expect tab.count(css(".stage-1 .alert")) == 0
  expect tab.texts(css(".stage-2 .alert"))
    == ["Stopped after 0.0 g: any more would take MgO below zero."]
}

test "minerals that only lead away aren't offered" {
  tab = open_with(ridge_backward())
  aim_at(tab, 1, "RR-1")
  expect finding(tab) == ["These minerals only lead away from RR-1."]
  expect missing(tab) == ["Alkali feldspar, to 16.7×", "Quartz, to 19.0×"]
  expect not tab.is_visible("Try it")
}

test "a stage that stops can be aimed, but those after it can't" {
  tab = open_tab("/")
  tab.type("Crystals in stage 1", "30")
  expect tab.is_disabled("Aim stage 2 at…") and tab.is_disabled("Aim stage 3 at…")
  expect tab.texts(css(".no-aim")) == List.filled(2, "Can't be aimed while stage 1 stops early.")
  aim_at(tab, 1, "RR-3")
  expect setting(tab)[0] == "11.1 g, which is 11.1% of the stage's liquid"
  tab.click("Try it")
  expect tab.count(css(".no-aim")) == 0
  for stage in 1..=3 {
    expect choices(tab, stage) == List.filled_by(8, at => "RR-{at + 2}")
  }
}

test "aiming needs a parent, and another finished rock" {
  var hill = test_hill()
  hill.model.parent = ""
  hill.rocks.truncate(2)
  hill.rocks[1].k2o = none
  tab = open_with(hill)
  expect tab.is_disabled("Aim stage 1 at…")
  expect tab.texts(css(".no-aim")) == ["Can't be aimed until you choose a parent."]
  tab.click("Start with A")
  expect tab.is_disabled("Aim stage 1 at…")
  expect tab.texts(css(".no-aim"))
    == ["Can't be aimed until there's a finished rock besides the parent."]
}

test "a perfect match has no worst oxide, and with no rock ticked there's no score" {
  var hill = test_hill()
  for name in ["B", "C"] { hill.count_rock(name, false) }
  tab = open_with(hill)
  aim_at(tab, 1, "B")
  expect figures(tab)[1..] == ["0.00", "Every oxide matches", "None, with no rock ticked to match"]
}

test "all 13 minerals match closely, with a caution, and all stay listed" {
  tab = open_with(tholeiites_with(Mineral.all))
  aim_at(tab, 1, "T-2")
  expect figures(tab)[0] == "8.5× now, 0.0× as proposed"
  expect cautions(tab)
    == ["So many minerals can match almost any rock. A close match with 13 of them shows little."]
  shown = tab.texts(css(".shares b"))
  tab.click("Try it")
  expect sliders(tab, 1, Mineral.all.map(mineral => mineral.label))[1..].map(share => "{share}%")
    == shown
  expect tab.texts(css(".sum")) == ["100.0 %"]
}

test "the caution begins at seven minerals" {
  count = each(6, 7)
  tab = open_with(tholeiites_with(Mineral.all[..count]))
  aim_at(tab, 1, "T-2")
  expect cautions(tab).size == count - 6
}

test "a mineral that's chosen counts toward the caution" {
  tab = open_with(tholeiites_with([:iron_olivine, :orthopyroxene, :quartz, :ilmenite, :apatite]))
  aim_at(tab, 1, "T-2")
  expect cautions(tab) == []
  tab.click(missing(tab)[0])
  expect cautions(tab).size == 1
}

test "a missing mineral joins the stage only when it's tried, in the same step of Undo" {
  tab = open_tab("/")
  aim_at(tab, 3, "RR-9")
  expect missing(tab) == ["Ilmenite, to 1.2×", "Augite, to 1.5×", "Hornblende, to 2.3×"]
  tab.click("Ilmenite, to 1.2×")
  expect setting(tab) == [
    "26.2 g, which is 51.4% of the stage's liquid",
    "Iron augite 38.6%",
    "Sodic plagioclase 46.9%",
    "Magnetite 12.7%",
    "Ilmenite (new) 1.8%",
  ]
  expect figures(tab)[0] == "8.1× now, 1.2× as proposed" and figures(tab)[3] == "It would be 84.3"
  expect tab.count(css(".stage-3 .part")) == 3 and tab.is_disabled("Undo")

  tab.click("Try it")
  expect sliders(tab, 3, third_stage + ["Ilmenite"]) == ["26.2", "38.6", "46.9", "12.7", "1.8"]
  expect score(tab) == "84.3"
  aim_at(tab, 3, "RR-9")
  expect finding(tab) == ["Nothing is closer to RR-9 than this stage already is."]
  tab.click("Undo")
  expect score(tab) == "26.6" and tab.count(css(".stage-3 .part")) == 3 and tab.is_disabled("Undo")
}

test "one missing mineral leads to another, and dismissing leaves the stage without them" {
  tab = open_with(far_series())
  aim_at(tab, 1, "T-2")
  expect setting(tab) == ["5.0 g, which is 5.0% of the stage's liquid", "Olivine 100.0%"]
  expect figures(tab)[0] == "8.5× now, 7.5× as proposed"
  expect missing(tab)
    == ["Calcic plagioclase, to 3.8×", "Sodic plagioclase, to 7.0×", "Augite, to 7.1×"]

  // Other settings are almost as close, such as 29.5 g of 34.3% and 65.7%.
  tab.click("Calcic plagioclase, to 3.8×")
  expect setting(tab) == [
    "29.3 g, which is 29.3% of the stage's liquid",
    "Olivine 34.1%",
    "Calcic plagioclase (new) 65.9%",
  ]
  expect missing(tab) == ["Iron augite, to 1.4×", "Augite, to 1.6×", "Hornblende, to 3.7×"]

  tab.click("Augite, to 1.6×")
  expect setting(tab) == [
    "36.3 g, which is 36.3% of the stage's liquid",
    "Olivine 21.8%",
    "Calcic plagioclase (new) 52.3%",
    "Augite (new) 25.9%",
  ]
  tab.click("Dismiss")
  expect sliders(tab, 1, ["Olivine"]) == ["10.0", "100.0"] and tab.count(css(".part")) == 1
  expect tab.is_disabled("Undo")
}

test "one proposal shows at a time" {
  tab = open_tab("/")
  aim_at(tab, 3, "RR-9")
  aim_at(tab, 1, "RR-6")
  expect tab.texts(css(".proposal h3")) == ["Aimed at RR-6"]
}

test "a proposal goes for good when it's dismissed, or its series is changed or left" {
  set_time_limit(120s)
  tab = open_tab("/")
  aim_at(tab, 1, "RR-6")
  expect tab.count(css(".proposal")) == 1
  match each("dismiss", "slide", "save", "leave", "reload", "other tab") {
    "dismiss" => tab.click("Dismiss")
    "slide" => {
      tab.type("Magnetite in stage 3", "9")
      expect tab.count(css(".proposal")) == 0
      tab.click("Undo")
    }
    "save" => {
      save_as(tab, "Picks", "Gabbro")
      tab.click("Crystallize")
    }
    "leave" => for name in ["Cinder Lake", "Raven Ridge"] {
      choose(tab, name)
      expect tab.is_visible("Series: {name}")
    }
    "reload" => tab.reload()
    else => open_tab("/").click("Hold Magnetite in stage 3")
  }

  expect tab.count(css(".proposal")) == 0 and score(tab) == "26.6"
}

test "on a phone, the proposal takes the focus, and comes into view below the plots" {
  tab = open_with(tholeiites_with(Mineral.all[..each(1, 13)]))
  tab.resize(360, 740)
  aim_at(tab, 1, "T-2")
  (strip, heading) = (tab.bounding_box(css(".results")), tab.bounding_box(css(".proposal h3")))
  expect strip.y + strip.height <= heading.y < 600.0
  expect tab.is_focused(css(".proposal")) and not tab.overflows_horizontally(css("html"))
  tab.click("Dismiss")
  expect tab.is_focused("Aim stage 1 at…")
}
