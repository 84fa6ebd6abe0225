import test_tabs { css, wait }
import ../helpers { open_with, test_hill }

test "a hint says what it would score, does just that, and goes when the model changes"
    with test_tabs {
  tab = open_with(test_hill())
  tab.click("Hint")
  wait(1s)
  expect tab.texts(css(".hint")) == ["Lengthen stage 1 to 20.0 g. That scores 81.6. Try it"]
  tab.click("Try it")
  expect tab.value("Crystals in stage 1, in g") == "20.0" and tab.texts(css(".dial b")) == ["81.6"]
  expect tab.count(css(".hint")) == 0
}

test "a perfect fit has no hint" with test_tabs {
  var hill = test_hill()
  hill.rocks.truncate(2)
  hill.model.stages[0].steps = 200
  tab = open_with(hill)
  tab.click("Hint")
  wait(1s)
  expect tab.has_text(css(".hint"), "No single nudge helps.")
}
