import test_tabs { css }
import ../helpers { open_with, test_hill }

test "the parent is placed by its alkalis, silica, iron and magnesium" with test_tabs {
  tab = open_with(test_hill())
  tab.click("Rock names")

  // Its 48% of silica is 8/38 of the way across, and its 2.6% of alkalis is 2.6/15 of the way up.
  expect tab.attribute(css(".tas [data-role=parent]"), "transform") == "translate(156.0 258.6)"

  // Of its 25.74% of the three, iron is 10.86 and magnesium is 12.28.
  expect tab.attribute(css(".afm [data-role=parent]"), "transform") == "translate(226.4 170.3)"
  expect tab.count(css(".leg")) == 2
}
