import test_tabs { BrowserTab, css, open_blank_tab, open_tab, role }
import ../helpers { choose, delete_open_series, rename_open_series }

with test_tabs

test "each series keeps its own model, and a new one suggests its parent" {
  tab = open_tab("/")
  tab.type("Crystals in stage 1", "5")
  choose(tab, "Cinder Lake")
  tab.click("Start with CL-3")
  expect tab.value("Start with 100 g of") == "CL-3"
  tab.type("Crystals in stage 1", "7")
  choose(tab, "Raven Ridge")
  expect tab.value("Crystals in stage 1, in g") == "5.0"

  // An undo shows the series that it changed, and so does a redo.
  tab.click("Undo")
  expect tab.is_visible("Series: Cinder Lake") and tab.value("Crystals in stage 1, in g") == "10.0"
  tab.click("Redo")
  expect tab.is_visible("Series: Cinder Lake") and tab.value("Crystals in stage 1, in g") == "7.0"
}

test "a series of your own needs a fresh name, and starts with no rocks" {
  tab = open_tab("/")
  choose(tab, "Start your own series…")
  for typed in ["  ", " Cinder Lake"] {
    tab.type("Where are the lavas from?", typed)
    expect tab.is_disabled("Start")
  }

  tab.type("Where are the lavas from?", "Dry Creek")
  tab.click("Start")
  expect tab.is_visible("The rocks from Dry Creek")
  tab.click("Crystallize")
  expect tab.is_visible("There's nothing to plot yet")
  tab.click("Teams")
  expect tab.is_visible("No team has saved an explanation yet. Save one from Crystallize.")
  expect tab.count(css(".plot")) == 0
  choose(tab, "Rename this series…")
  tab.type("Where are the lavas from?", "Wet Creek")
  tab.press("enter")
  tab.reload()
  expect tab.is_visible("Series: Wet Creek")
}

test "deleting a series asks first, and can be undone" {
  tab = open_tab("/")
  choose(tab, "Delete this series…")
  tab.press("escape")
  expect tab.is_visible("Series: Raven Ridge")
  delete_open_series(tab)
  expect tab.is_visible("Series: Cinder Lake")
  tab.click("Undo")
  expect tab.is_visible("Series: Raven Ridge")
}

test "the last series can't be deleted" {
  tab = open_tab("/")
  for name in ["Raven Ridge", "Cinder Lake"] {
    expect tab.is_visible("Series: {name}")
    delete_open_series(tab)
  }

  tab.click("Series: Gannet Island")
  expect tab.is_disabled("Delete this series…")
}

// A team's file goes to the series with its name, in any letters, so that has to be just one.
test "a series can't take another's name in different letters, but can respell its own" {
  tab = open_tab("/")
  choose(tab, each("Start your own series…", "Rename this series…"))
  tab.type("Where are the lavas from?", "cinder lake")
  expect tab.is_visible("You already have a series with that name.")
  tab.press("escape")
  rename_open_series(tab, "RAVEN RIDGE")
  expect tab.is_visible("Series: RAVEN RIDGE")
}

test "a long name is cut short, so that all of the top bar fits" {
  set_time_limit(120s)
  tab = open_blank_tab()
  if each(false, true) { tab.add_touch_screen() }
  tab.visit("/")
  for name in ["Thingmuli volcano, east Iceland", "W".repeat(40)] {
    rename_open_series(tab, name)
    for width in [760, 390, 320] {
      tab.resize(width, 800)
      expect not tab.overflows_horizontally(css("html"))
      expect not tab.overflows_horizontally(css(".top [role=tablist]"))
      expect tab.is_visible("Series: {name}") and tab.bounding_box(css(".shelf .name")).width > 40.0
      boxes = tab.bounding_boxes(css(".top :is(h1, [role=tab], .shelf, .tools)"))
      expect boxes.size == 6
      for at, box in boxes {
        expect box.x >= 0.0 and box.x + box.width <= F64(width)
        expect not boxes[..at].any(earlier => earlier.overlaps(box))
      }
    }

    for place in ["Rocks", "Teams", "Crystallize"] {
      tab.click(place)
      expect not tab.overflows_horizontally(css("html"))
    }
  }
}
