import json
import test_tabs { BrowserTab, css, open_blank_tab, open_tab }
import ./helpers { aim_at, choose, import_table, open_with, paste_at, saved_shelf, test_hill }
import ./rules/handout { Handout }
import ./rules/lab_table

with test_tabs

// Returns the damaged text too.
fn open_with_damaged_work() -> (BrowserTab, Text) {
  tab = open_tab("/")
  tab.click("Add a stage")
  saved = tab.stored(:local, "notebook") else panic("a change is saved")
  damaged = Text(saved[..saved.size - 5])
  tab.store(:local, "notebook", damaged)
  tab.reload()
  (tab, damaged)
}

test "a student is told when their saved work can't be read" {
  tab = open_with(test_hill())
  expect tab.count(css("[role=alert]")) == 0
  tab.store(
    :local,
    "notebook",
    (tab.stored(:local, "notebook") else "").replace("olivine", "garnet"),
  )
  tab.reload()
  expect tab.texts(css("[role=alert] p")) == [
    "The work that's saved in this browser can't be read, so these are the practice series. Download it before you change anything.",
  ]
}

test "a saved notebook whose shares don't total one hundred is set aside, and not used" {
  tab = open_with(test_hill())
  damaged = (tab.stored(:local, "notebook") else "").replace(`"share":1000`, `"share":900`)
  tab.store(:local, "notebook", damaged)
  tab.reload()
  expect tab.is_visible("Series: Raven Ridge")
  tab.type("Crystals in stage 1", "5")
  expect tab.stored(:local, "notebook.unread") == damaged
}

test "saved work that's damaged anywhere is either read, or can be downloaded as it is" {
  set_time_limit(120s)
  tab = open_with(test_hill())
  saved = tab.stored(:local, "notebook") else ""
  for at in 0..saved.size by 53 {
    damaged = "{saved[..at]}9{saved[at + 1..]}"
    tab.store(:local, "notebook", damaged)
    tab.reload()
    if tab.is_visible("Series: Raven Ridge") {
      tab.click("Download the saved work")
      expect tab.downloads().last()?.text() == damaged
    }
  }
}

test "unreadable work can still be downloaded after a look at another series" {
  set_time_limit(120s)
  (tab, damaged) = open_with_damaged_work()
  choose(tab, "Cinder Lake")
  expect tab.is_visible("Series: Cinder Lake") and tab.is_visible("Download the saved work")
  tab.reload()
  tab.click("Download the saved work")
  expect tab.downloads().last()?.text() == damaged
  tab.click("Start with CL-3")
  expect not tab.is_visible("Download the saved work")
  expect saved_shelf(tab)[1].model.parent == "CL-3"
}

test "the series that was looked at is open after a reload, and a slide there ends the warning" {
  set_time_limit(120s)
  (tab, _) = open_with_damaged_work()
  choose(tab, "Gannet Island")
  tab.reload()
  expect tab.is_visible("Series: Gannet Island") and tab.is_visible("Download the saved work")
  tab.type("Crystals in stage 1", "12")
  expect not tab.is_visible("Download the saved work")
  tab.reload()
  expect tab.is_visible("Series: Gannet Island")
  expect tab.value("Crystals in stage 1, in g") == "12.0"
}

type Look =
  | open_series
  | open_elsewhere
  | same_name
  | same_file
  | same_table
  | taken_name
  | same_amount
  | aim

test "nothing but a change to the work is saved over work that can't be read" {
  set_time_limit(120s)
  (tab, damaged) = open_with_damaged_work()
  match Look.all[each(0..Look.all.size)] {
    :open_series => for name in ["Raven Ridge", "Gannet Island"] { choose(tab, name) }
    :open_elsewhere => choose(open_tab("/"), "Cinder Lake")
    :same_name => {
      choose(tab, "Rename this series…")
      tab.click("Rename")
    }
    :same_file => {
      tab.add_file("lake.json", "application/json", json.encode(Handout(practice.all()[1])))
      tab.click("Teams")
      tab.type(css("input[type=file]"), "lake.json")
      expect tab.is_visible("Cinder Lake: added 0 new explanations.")
    }
    :same_table => {
      tab.click("Rocks")
      import_table(tab, lab_table.write_rocks(practice.raven_ridge().rocks[..1]).replace("\r", ""))
    }
    :taken_name => {
      tab.click("Rocks")
      paste_at(tab, "RR-2", "RR-3")
      expect tab.is_visible("There's already a rock called “RR-3”.")
    }
    :same_amount => {
      tab.type("Crystals in stage 1, in g", "11")
      tab.press("enter")
    }
    :aim => aim_at(tab, 1, "RR-3")
  }

  expect tab.is_visible("Download the saved work") and tab.is_disabled("Undo")
  expect tab.stored(:local, "notebook") == damaged
}

test "the sliders and Undo still work when the browser can't save" {
  tab = open_blank_tab()
  tab.set_storage_full(true)
  tab.visit("/")
  tab.type("Magnetite in stage 3", "18")
  expect tab.texts(css(".dial b")) == ["60.4"]
  tab.click("Remove stage 1")
  tab.click("Undo")
  expect tab.texts(css(".dial b")) == ["60.4"]
}

test "opening a series loses nothing when the browser can't save" {
  set_time_limit(120s)
  tab = open_tab("/")
  tab.click("Add a stage")
  tab.set_storage_full(true)
  tab.click("Add a stage")
  for name in ["Cinder Lake", "Raven Ridge"] { choose(tab, name) }
  expect tab.count(css("section.stage")) == 5
}
