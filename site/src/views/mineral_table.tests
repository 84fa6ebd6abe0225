import test_tabs
import ../helpers { open_with, row_text, test_hill }

test "the minerals' compositions are listed" with test_tabs {
  tab = open_with(test_hill())
  tab.click("Minerals")
  expect row_text(tab, ".minerals", 1) == "Olivine 40.00 – – 14.30 45.40 0.30 – – –"
}
