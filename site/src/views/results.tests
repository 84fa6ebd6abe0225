import test_tabs { css }
import ../helpers { open_with, test_hill }

with test_tabs

test "without a parent, the tables say what they need" {
  var hill = test_hill()
  hill.model.parent = "Z"
  tab = open_with(hill)
  tab.click("Rock by rock")
  expect tab.is_visible("This needs a parent, and another rock to match.")
  tab.click("Mass balance")
  expect tab.is_visible("Choose a parent to see where its oxides go.")
}
