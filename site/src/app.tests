import test_tabs { css, open_tab }

with test_tabs

test "the first visit shows a practice series, with a path across its plots" {
  tab = open_tab("/")
  expect tab.count(css("[data-oxide=mgo] .rock")) == 9
  expect tab.count(css("[data-oxide=mgo] .leg")) == 3
}

test "the help opens and closes" {
  tab = open_tab("/")
  tab.click("How it works")
  expect tab.is_visible("Could these lavas have come from one magma?")
  tab.click("Got it")
  expect tab.count(css("dialog")) == 0
}

test "every screen fits a phone, where the score stays in sight of the sliders" {
  set_time_limit(120s)
  tab = open_tab("/")
  tab.resize(390, 800)
  for place in [
    "Rock names", "Rock by rock", "Mass balance", "Minerals", "Plots", "Rocks", "Teams",
    "Crystallize",
  ] {
    tab.click(place)
    expect not tab.overflows_horizontally(css("html"))
  }

  tab.type("Magnetite in stage 3", "18")
  expect tab.texts(css(".score-strip b")).first() == "60.4"
  expect 0.0 <= tab.bounding_box(css(".score-strip")).y < 400.0
}
