import test_tabs { BrowserTab, css, open_tab }
import ../helpers { open_with, save_as, test_hill }

with test_tabs

fn open_file(tab: BrowserTab, name: Str, contents: [u8]) {
  tab.add_file(name, "application/json", contents)
  tab.type(css("input[type=file]"), name)
}

fn file_from_picks() -> Text {
  tab = open_with(test_hill())
  tab.type("Crystals in stage 1", "20")
  save_as(tab, "Picks", "Olivine alone")
  tab.click("Download for other teams")
  tab.downloads()[0].text()
}

test "a team's file carries its series to another laptop, once" {
  file = file_from_picks()
  other = open_tab("/", browser: "laptop")
  other.click("Teams")
  open_file(other, "hill.json", file)
  expect other.is_visible("Test Hill: added 1 new explanation.")
  expect other.texts(css(".points")) == ["81.6"]
  open_file(other, "hill.json", file)
  expect other.is_visible("Test Hill: added 0 new explanations.")
  expect other.count(css(".summary")) == 1
}

test "a file whose shares don't total one hundred is refused" {
  file = file_from_picks()
  other = open_tab("/", browser: "laptop")
  other.click("Teams")
  open_file(other, "hill.json", file.replace(`"share":1000`, `"share":999`))
  expect other.is_visible("“hill.json” isn't a team's file from this page, or it's damaged.")
  expect other.is_disabled("Undo")
}

test "a file that has nothing new isn't a step to undo, even if it's for another series" {
  tab = open_tab("/")
  for control in ["Remove stage 3", "Undo", "Teams", "Download for other teams"] {
    tab.click(control)
  }

  tab.click(css(".shelf"))
  tab.click("Cinder Lake")
  open_file(tab, "ridge.json", tab.downloads()[0].body)
  expect tab.is_visible("Raven Ridge: added 0 new explanations.")
  expect tab.is_enabled("Redo") and tab.is_disabled("Undo")
}
