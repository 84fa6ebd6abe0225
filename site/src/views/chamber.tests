import test_tabs { css, wait }
import ../helpers { open_with, test_hill }

with test_tabs

test "the pile has a crystal for every half gram, in each stage's minerals" {
  tab = open_with(test_hill())
  expect tab.texts(css(".left")) == ["90.0 g of basalt liquid, with 48.9% SiO₂"]
  tab.click("Add a stage")
  tab.click("Add a mineral to stage 2")
  tab.click("Magnetite")
  tab.type("Magnetite in stage 2", "100")
  tab.type("Crystals in stage 2", "8")

  // That leaves 44 g of SiO₂ in 82 g.
  expect tab.texts(css(".left")) == ["82.0 g of basaltic andesite liquid, with 53.7% SiO₂"]
  expect tab.count(css(".pile [data-mineral=olivine]")) == 20
  expect tab.count(css(".pile [data-mineral=magnetite]")) == 16
  expect tab.attribute(css(".band.stage-2"), "height") == "9.9"
}

test "following the cooling marks the liquid on the plots, until the model changes" {
  tab = open_with(test_hill())
  tab.type("Follow the cooling", "0")
  expect tab.texts(css(".left")) == ["100.0 g of basalt liquid, with 48.0% SiO₂"]
  expect tab.attribute(css("[data-oxide=mgo] .droplet"), "cx") == "48.6"
  expect tab.count(css(".pile .crystal")) == 0
  tab.type("Crystals in stage 1", "20")
  expect tab.texts(css(".left")) == ["80.0 g of basalt liquid, with 50.0% SiO₂"]
  expect tab.count(css(".droplet")) == 0
}

test "a replay can be paused, and then plays to the end" {
  tab = open_with(test_hill())
  tab.click("Play the cooling")
  wait(400ms)
  tab.click("Pause the cooling")
  paused = tab.value("Follow the cooling")
  expect 40 <= (paused.to_int() else 0) <= 50
  wait(1s)
  expect tab.value("Follow the cooling") == paused
  tab.click("Play the cooling")
  wait(600ms)
  expect tab.value("Follow the cooling") == "100" and tab.is_visible("Play the cooling")
}
