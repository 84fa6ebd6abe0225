import test_tabs { css }
import ../helpers { open_with, row_text, test_hill }
import ../rules/rock { Rock }

with test_tabs

test "each rock's residuals are the nearest liquid minus the rock" {
  tab = open_with(test_hill())
  tab.type("Crystals in stage 1", "20")
  tab.click("Rock by rock")
  expect row_text(tab, ".residuals", 1)
    == "B 20.0 g 0.00 0.00 0.00 0.00 0.00 0.00 0.00 0.00 0.00 0.00 100.0"
  expect row_text(tab, ".residuals", 2)
    == "C 20.0 g +0.20 0.00 0.00 0.00 0.00 0.00 0.00 −0.20 0.00 0.08 69.0"
  expect tab.texts(css(".under")) == ["−0.20"] and tab.count(css(".over")) == 0
}

test "a residual is colored once it's beyond its oxide's tolerance" {
  var hill = test_hill()
  hill.model.stages[0].steps = 200

  // The tolerances of these three are 0.10, 0.05 and 0.04.
  hill.rocks[2] = Rock {
    ..hill.rocks[1],
    name: "C",
    sio2: 50.11,
    na2o: 2.60,
    k2o: 0.69,
    p2o5: 0.10,
  }

  tab = open_with(hill)
  tab.click("Rock by rock")
  expect tab.texts(css(".over")) == ["+0.06", "+0.15"] and tab.texts(css(".far")) == ["+0.15"]
  expect tab.count(css(".under")) == 0
}

test "rock by rock, the names get all the room that's spare, and never less than 64 pixels" {
  tab = open_with(test_hill())
  tab.click("Rock by rock")
  tab.resize(390, 800)
  narrowest = tab.bounding_boxes(css(".residuals th")).map(box => box.width)
  expect narrowest[0] == 64.0
  for width in [1200, 1440, 1920] {
    tab.resize(width, 900)
    widths = tab.bounding_boxes(css(".residuals th")).map(box => box.width)
    expect widths[0] > 64.0 and widths[1..] == narrowest[1..]
  }
}
