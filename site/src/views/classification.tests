import test_tabs { css }
import ../helpers { lava, open_with, test_hill }
import ../rules/mix { Mix }

test "the parent is placed by its alkalis, silica, iron and magnesium" with test_tabs {
  tab = open_with(test_hill())
  tab.click("Rock names")

  // Its 48% of silica is 8/38 of the way across, and its 2.6% of alkalis is 2.6/15 of the way up.
  expect tab.attribute(css(".tas [data-role=parent]"), "transform") == "translate(156.0 258.6)"

  // Of its 25.74% of the three, iron is 10.86 and magnesium is 12.28.
  expect tab.attribute(css(".afm [data-role=parent]"), "transform") == "translate(226.4 170.3)"
  expect tab.count(css(".leg")) == 2
}

test "quartz has no pull on the triangle, which doesn't show silica" with test_tabs {
  var hill = test_hill()
  hill.model.stages[0].mix = Mix.only(:quartz)
  tab = open_with(hill)
  tab.click("Rock names")
  tab.hover("Hold Quartz in stage 1")
  expect tab.count(css(".tas .pull")) == 1 and tab.count(css(".afm .pull")) == 0
}

test "magnetite drives a rhyolite away from iron" with test_tabs {
  var hill = test_hill()
  hill.rocks[0] = lava("A", [76.00, 0.30, 13.00, 2.00, 0.40, 2.75, 4.50, 1.00, 0.05])
  hill.model.stages[0].mix = Mix.only(:magnetite)
  tab = open_with(hill)
  tab.click("Rock names")
  tab.hover("Hold Magnetite in stage 1")

  // The rock is at (73.2, 214.2), and magnetite is at (174.5, 27.8).
  expect tab.attribute(css(".afm .pull"), "transform") == "translate(73.2 214.2) rotate(119)"
}
