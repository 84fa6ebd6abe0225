import test_tabs { css, open_blank_tab, open_tab }
import ./helpers { open_with, preview_table, save_as, start_own_series, test_hill }

with test_tabs

test "the first visit shows a practice series, with a path across its plots" {
  tab = open_tab("/")
  expect tab.count(css("[data-oxide=mgo] .rock")) == 9
  expect tab.count(css("[data-oxide=mgo] .leg")) == 3
}

test "the example in README.md works as shown" {
  set_time_limit(120s)
  tab = open_tab("/")
  start_own_series(tab, "Dry Creek")
  lines: List<Text> = [
    "Sample,SiO2,TiO2,Al2O3,FeO,MgO,CaO,Na2O,K2O,P2O5",
    "A,48,1.2,14,10.86,12.28,10.86,2,0.6,0.2",
    "B,50,1.5,17.5,10,4,13.5,2.5,0.75,0.25",
    "C,49.8,1.5,17.5,10,4,13.5,2.5,0.95,0.25",
  ]
  preview_table(tab, lines.join("\n"))
  expect tab.texts(css(".preview p")) == ["Found 3 rocks."]
  for control in ["Import", "Crystallize", "Start with A"] { tab.click(control) }
  expect tab.texts(css(".dial b, .worst b")) == ["5.0", "MgO (magnesium)"]
  tab.type("Crystals in stage 1", "20")
  expect tab.texts(css(".dial b, .worst b")) == ["81.6", "K₂O (potassium)"]
  save_as(tab, "Picks", "Olivine alone")
  expect tab.texts(css(".place, .summary b, .points")) == ["1", "Picks", "81.6"]
}

test "the help opens and closes" {
  tab = open_tab("/")
  tab.click("How it works")
  expect tab.is_visible("Could these lavas have come from one magma?")
  expect tab.has_text(css("dialog"), "choose a rock under a stage's “Aim at…”")
  tab.click("Got it")
  expect tab.count(css("dialog")) == 0
}

test "every screen fits a phone, where the score stays in sight of the sliders" {
  set_time_limit(120s)
  tab = open_tab("/")
  tab.resize(390, 800)
  for place in [
    "Rock names", "Rock by rock", "Mass balance", "Minerals", "Plots", "Rocks", "Teams",
    "Crystallize",
  ] {
    tab.click(place)
    expect not tab.overflows_horizontally(css("html"))
  }

  tab.type("Magnetite in stage 3", "18")
  expect tab.texts(css(".score-strip b")).first() == "60.4"
  expect 0.0 <= tab.bounding_box(css(".score-strip")).y < 400.0
}

test "a parent that has none of an oxide stops at once, and every sheet still draws" {
  var hill = test_hill()
  hill.rocks[0].mgo = 0
  hill.rocks[0].sio2 = 60
  tab = open_with(hill)
  expect tab.is_visible("Stopped after 0.0 g: any more would take MgO below zero.")
  expect tab.is_disabled("Play the cooling")
  for sheet in ["Rock names", "Rock by rock", "Mass balance"] { tab.click(sheet) }
  expect tab.is_visible("100.0 g of parent = 0.0 g of crystals + 100.0 g of liquid")
}

test "random use never breaks the page, or a stage's total" {
  set_time_limit(180s)
  tab = open_tab("/")
  tab.click(each("Rocks", "Crystallize", "Teams"))
  for _ in 0..6 {
    tab.run_random_steps(10)
    expect tab.texts(css(".sum")).all(sum => sum == "100.0 %")
  }
}
