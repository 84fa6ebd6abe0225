import test_tabs { css, open_tab }

with test_tabs

test "the first visit shows a practice series, with a path across its plots" {
  tab = open_tab("/")
  expect tab.count(css("[data-oxide=mgo] .rock")) == 9
  expect tab.count(css("[data-oxide=mgo] .leg")) == 3
}
