import test_tabs { BrowserTab, css, open_tab, wait }
import ../helpers { far_series, mix_of, only, open_with, test_hill }
import ../rules/melt { Stage }
import ../rules/minerals { Mineral }
import ../rules/model { Model }
import ../rules/practice { lava }
import ../rules/series { Series }

with test_tabs

fn ask_for_hint(tab: BrowserTab) -> List<Text> {
  tab.click("Hint")
  wait(1s)
  tab.texts(css(".hint"))
}

// The model has to be one nudge from a perfect fit of the first two rocks.
fn expect_advice(take hill: Series, advice: Str) {
  hill.rocks.truncate(2)
  tab = open_with(hill)
  expect ask_for_hint(tab) == ["{advice} That scores 100.0. Try it"]
  tab.click("Try it")
  expect tab.texts(css(".dial b")) == ["100.0"]
}

test "a hint says what it would score, does just that, and goes when the model changes" {
  tab = open_with(test_hill())
  expect ask_for_hint(tab) == ["Lengthen stage 1 to 20.0 g. That scores 81.6. Try it"]
  tab.click("Try it")
  expect tab.value("Crystals in stage 1, in g") == "20.0" and tab.texts(css(".dial b")) == ["81.6"]
  expect tab.count(css(".hint")) == 0
}

test "a hint goes when the rocks change, since its score would be wrong" {
  tab = open_with(test_hill())
  expect ask_for_hint(tab).size == 1
  for control in ["Rocks", "Score C", "Crystallize"] { tab.click(control) }
  expect tab.count(css(".hint")) == 0
}

test "a hold takes a hint away until it's undone, and the next hint leaves that share alone" {
  set_time_limit(120s)
  tab = open_tab("/")
  first = ask_for_hint(tab)
  expect first is [hint] and hint.starts_with("Raise magnetite in stage 3 to 18.0%.")
  tab.click("Hold Magnetite in stage 3")
  expect tab.count(css(".hint")) == 0
  tab.click("Undo")
  expect tab.texts(css(".hint")) == first
  tab.click("Redo")
  expect ask_for_hint(tab) == ["Raise ilmenite in stage 2 to 1.5%. That scores 43.6. Try it"]
}

test "a perfect fit has no hint" {
  var hill = test_hill()
  hill.rocks.truncate(2)
  hill.model.stages[0].steps = 200
  expect ask_for_hint(open_with(hill)) is [hint] and hint.starts_with("No single nudge helps.")
}

test "a hint says which stage to shorten" {
  var hill = test_hill()
  hill.model.stages = [
    only(:olivine, 50),
    only(:augite, 30),
    only(:olivine, 200),
  ]
  expect_advice(hill, "Shorten stage 2 to 0.0 g.")
}

test "a hint says which share to raise or lower" {
  (first, second, advice) = each(
    ((Mineral.olivine, 970), (Mineral.quartz, 30), "Raise olivine in stage 1 to 100.0%."),
    ((Mineral.quartz, 30), (Mineral.olivine, 970), "Lower quartz in stage 1 to 0.0%."),
  )
  var hill = test_hill()
  mix = mix_of([first, second])
  hill.model.stages = [Stage { mix, steps: 250 }]
  expect_advice(hill, advice)
}

test "a hint says which stage to add" {
  var hill = test_hill()

  // Taking 5 g of quartz out of this A leaves exactly this B.
  hill.rocks = [
    lava("A", [52.50, 1.90, 15.20, 9.50, 7.60, 9.50, 1.90, 0.95, 0.95]),
    lava("B", [50.00, 2.00, 16.00, 10.00, 8.00, 10.00, 2.00, 1.00, 1.00]),
  ]
  hill.model.stages[0].steps = 0
  expect_advice(hill, "Add a stage with 5.0 g of quartz.")
}

test "far from the rocks, a hint that can't move the score gives the typical miss" {
  tab = open_with(far_series())
  expect tab.texts(css(".dial b")) == ["0.8"]
  expect ask_for_hint(tab) == [
    "Add a stage with 5.0 g of magnetite. That brings the typical miss from 21.7× to 21.1×. Try it",
  ]
  tab.click("Try it")
  expect tab.texts(css(".dial b")) == ["0.8"]
  expect ask_for_hint(tab) == ["Add a stage with 5.0 g of augite. That scores 0.9. Try it"]
}

test "the first screen's hint is more magnetite" {
  expect ask_for_hint(open_tab("/"))
    == ["Raise magnetite in stage 3 to 18.0%. That scores 60.4. Try it"]
}

test "with the last lava as the parent, no nudge helps" {
  model = Model { ..Model.first_try(), parent: "RR-9" }
  tab = open_with(Series { ..practice.raven_ridge(), model })
  expect tab.texts(css(".dial b")) == ["2.1"]
  expect ask_for_hint(tab) == [
    "No single nudge helps. Try splitting a stage, or another parent, or ask whether every rock belongs.",
  ]
}

// A tenth of a gram short, m is 0.097.
test "near the rocks, a hint that raises the score needn't lower the typical miss by 0.1" {
  var hill = test_hill()
  hill.model.stages[0].steps = 199
  expect_advice(hill, "Lengthen stage 1 to 29.9 g.")
}
