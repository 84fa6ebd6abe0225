import test_tabs { BrowserTab, css, open_blank_tab, open_tab }
import ../helpers { only, open_with, save_as, second_stage, test_hill }
import ../rules/practice { lava }

with test_tabs

test "sliding one mineral trades with the others, and is saved" {
  tab = open_tab("/")
  tab.type("Olivine in stage 2", "55.5")
  expect second_stage(tab) == ["55.5", "18.0", "26.5"]
  expect tab.texts(css(".sum")) == ["100.0 %", "100.0 %", "100.0 %"]
  tab.reload()
  expect second_stage(tab) == ["55.5", "18.0", "26.5"]
}

test "a slider that goes to its end and back restores the other shares" {
  tab = open_tab("/")
  tab.type("Olivine in stage 2", "100")
  expect second_stage(tab) == ["100.0", "0.0", "0.0"]
  tab.type("Olivine in stage 2", "11")
  expect second_stage(tab) == ["11.0", "36.0", "53.0"] and tab.is_disabled("Undo")
}

test "a held share stays, and a slider stops at what's left" {
  tab = open_tab("/")
  tab.click("Hold Augite in stage 2")
  tab.type("Olivine in stage 2", "90")
  expect second_stage(tab) == ["64.0", "36.0", "0.0"]
  tab.type("Olivine in stage 2", "95")
  expect tab.value("Olivine in stage 2").to_float() == 64.0
  tab.click("Hold Calcic plagioclase in stage 2")
  expect tab.is_disabled("Olivine in stage 2") and tab.is_enabled("Augite in stage 2")
  tab.click("Hold Augite in stage 2")
  tab.type("Olivine in stage 2", "90")
  expect second_stage(tab) == ["90.0", "10.0", "0.0"]
}

test "a mineral joins with nothing, and leaves its share to the rest" {
  tab = open_with(test_hill())
  expect tab.is_disabled("Olivine in stage 1") and tab.is_disabled("Remove Olivine in stage 1")
  tab.click("Add a mineral to stage 1")
  tab.click("Augite")
  expect tab.value("Augite in stage 1, in %") == "0.0"
  tab.click("Remove Olivine in stage 1")
  expect tab.value("Augite in stage 1, in %") == "100.0" and tab.count(css(".part")) == 1
}

test "a stage that would run out of an oxide stops, and says why" {
  tab = open_with(test_hill())
  tab.click("Add a stage")
  tab.click("Add a stage")
  expect tab.is_visible("Stopped after 7.0 g: any more would take MgO below zero.")

  // The parent's 12.28 g of MgO is enough for 27.05 g of olivine.
  tab.type("Crystals in stage 1", "27.1")
  expect tab.texts(css(".stage-1 .alert"))
    == ["Stopped after 27.0 g: any more would take MgO below zero."]
  expect tab.texts(css(".unreached")).size == 2
  tab.click("Remove stage 1")
  expect tab.count(css(".stage .alert")) == 0 and tab.count(css(".unreached")) == 0
}

test "a stop at the last gram gives its reason on the stage, in the strip and in the standings" {
  var hill = test_hill()
  hill.rocks[0] = lava("A", [100, 0, 0, 0, 0, 0, 0, 0, 0])
  quartz = only(:quartz, 600)
  hill.model.stages = [quartz, quartz, quartz]
  tab = open_with(hill)
  expect tab.texts(css(".stage-2 .alert"))
    == ["Stopped after 39.0 g: only the last gram of liquid is left."]
  expect tab.texts(css(".unreached")) == ["Not reached, since stage 2 stopped."]
  tab.resize(390, 800)
  expect tab.texts(css(".score-strip .warning"))
    == ["Stopped: only the last gram of liquid is left"]
  tab.resize(1280, 800)
  save_as(tab, "Picks", "All quartz")
  expect tab.texts(css(".summary small")) == [
    "From A, 99.0 g of crystals in 2 stages. It stopped early: only the last gram of liquid is left.",
  ]
}

test "a stage is split in half" {
  tab = open_tab("/")
  tab.click("Split stage 2")
  expect [1, 2, 3, 4].map(n => tab.value("Crystals in stage {n}, in g"))
    == ["11.0", "19.0", "19.0", "26.0"]
}

test "choosing another parent moves the start of the path" {
  tab = open_with(test_hill())
  expect tab.count(css("option", text: "B (4.0% MgO)")) == 1
  tab.type("Start with 100 g of", "B")
  expect (tab.attribute(css("[data-oxide=mgo] .leg"), "points") else "").starts_with("195.4,153.6 ")
}
