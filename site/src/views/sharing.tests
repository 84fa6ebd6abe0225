import random
import test_tabs { BrowserTab, css, open_tab, wait }
import ../helpers { choose, far_series, open_with, rename_open_series, save_as, test_hill }
import ../rules/oxides { Oxide }
import ../rules/practice { lava }
import ../rules/rock { Hundredths, Name, Percent, Rock }
import ../rules/series { Explanation, Series }

with test_tabs

fn open_file(tab: BrowserTab, name: Str, contents: [u8]) {
  tab.add_file(name, "application/json", contents)
  tab.type(css("input[type=file]"), name)
}

fn file_from_picks() -> Text {
  tab = open_with(test_hill())
  tab.type("Crystals in stage 1", "20")
  save_as(tab, "Picks", "Olivine alone")
  tab.click("Download for other teams")
  tab.downloads()[0].text()
}

fn open_file_of(tab: BrowserTab, theirs: Series) {
  tab.click("Teams")
  open_file(tab, "theirs.json", json.encode(Handout(theirs)))
}

fn ridge_with_tenth_rock() -> Series {
  var ridge = practice.raven_ridge(), model = copy ridge.model
  ridge.rocks.push(lava("RR-10", [48.08, 1.11, 12.89, 10.32, 14.49, 9.54, 1.91, 0.37, 0.14]))
  model.parent = "RR-10"
  model.stages[2].mix = ridge.explanations[1].model.stages[2].mix
  for at, steps in [200, 340, 230] { model.stages[at].steps = steps }
  ridge.explanations = [Explanation { team: "Picks", idea: "A tenth rock", model }]
  ridge
}

fn shifted(rock: Rock, oxide: Oxide, hundredths: Int) -> Rock {
  Rock.analyzed(Name(rock.name.lower_ascii()), other => {
    shift = if other == oxide { hundredths } else { 0 }
    Percent(Hundredths.units(rock.analysis().get(other) + shift))
  })
}

fn warnings(tab: BrowserTab) -> List<Text> { tab.texts(css("[data-kind=warning]")) }

// The × is the button that dismisses it.
fn warning_of(names: Str) -> Text {
  "“theirs.json” differs from your analysis of {names}. Your analyses were kept, and are the ones scored. ×"
}

test "a team's file carries its series to another laptop, once" {
  file = file_from_picks()
  other = open_tab("/", browser: "laptop")
  other.click("Teams")
  open_file(other, "hill.json", file)
  expect other.is_visible("Test Hill: added 1 new explanation.")
  expect other.texts(css(".points")) == ["81.6"]
  open_file(other, "hill.json", file)
  expect other.is_visible("Test Hill: added 0 new explanations.")
  expect other.count(css(".summary")) == 1
}

test "a file whose shares don't total one hundred is refused" {
  file = file_from_picks()
  other = open_tab("/", browser: "laptop")
  other.click("Teams")
  open_file(other, "hill.json", file.replace(`"share":1000`, `"share":999`))
  expect other.is_visible("“hill.json” isn't a team's file from this page, or it's damaged.")
  expect other.is_disabled("Undo")
}

test "a file that has nothing new isn't a step to undo, even if it's for another series" {
  tab = open_tab("/")
  for control in ["Remove stage 3", "Undo", "Teams", "Download for other teams"] {
    tab.click(control)
  }

  choose(tab, "Cinder Lake")
  open_file(tab, "ridge.json", tab.downloads()[0].body)
  expect tab.is_visible("Raven Ridge: added 0 new explanations.")
  expect tab.is_enabled("Redo") and tab.is_disabled("Undo")
}

test "a file's new rock arrives unticked, so its team is scored and no other score moves" {
  tab = open_tab("/")
  open_file_of(tab, ridge_with_tenth_rock())
  expect tab.texts(css(".points")) == ["70.5", "66.4", "26.6", "8.4"]
  expect tab.texts(css(".summary b")) == ["Rock Hammers", "Picks", "Wet Boots", "Hand Lenses"]
  expect tab.is_visible("Raven Ridge: added 1 new explanation and 1 new rock, unticked.")
  expect warnings(tab) == []
  tab.click("Crystallize")
  expect tab.texts(css(".dial b")) == ["26.6"] and tab.is_visible("Scored on 8 rocks")
  tab.click("Rocks")
  expect tab.texts(css(".rocks b")).last() == "RR-10" and not tab.is_checked("Score RR-10")
  tab.click("Score RR-10")
  tab.click("Crystallize")
  expect tab.texts(css(".dial b")) == ["21.7"] and tab.is_visible("Scored on 9 rocks")
}

test "a file's rocks and explanations arrive once, as one step to undo" {
  tab = open_tab("/")
  for _ in 0..2 { open_file_of(tab, ridge_with_tenth_rock()) }
  expect tab.is_visible("Raven Ridge: added 0 new explanations.")
  expect tab.count(css("[data-oxide=mgo] .rock")) == 10 and tab.count(css(".summary")) == 4
  tab.click("Undo")
  expect tab.count(css("[data-oxide=mgo] .rock")) == 9 and tab.count(css(".summary")) == 3
  expect tab.is_disabled("Undo")
}

test "a series with no rocks takes a file's with their ticks, and isn't told that they're unticked" {
  var theirs = test_hill()
  theirs.rocks[1].is_counted = false
  tab = open_with(Series { name: "Test Hill" })
  open_file_of(tab, theirs)
  expect tab.is_visible("Test Hill: added 0 new explanations and 3 new rocks.")
  tab.click("Rocks")
  expect ["A", "B", "C"].map(name => tab.is_checked("Score {name}")) == [true, false, true]
}

test "a lasting warning names a finished rock whose analysis differs by more than its tolerance" {
  var theirs = Series { ..practice.raven_ridge(), explanations: [] }
  theirs.rocks[1].mgo = 9.36
  theirs.rocks[3] = Rock { ..theirs.rocks[3], name: "rr-4", mgo: 6.62 }
  theirs.rocks[4].sio2 = none
  tab = open_with(practice.raven_ridge())
  open_file_of(tab, theirs)
  wait(1m)
  expect warnings(tab) == [warning_of("RR-4")]
  expect (tab.stored(:local, "notebook") else "").contains(json.encode(practice.raven_ridge()))
  expect tab.is_disabled("Undo")
  tab.click("Dismiss")
  wait(1s)
  expect warnings(tab) == []
}

test "another place's file joins with a warning, and stays apart once the series is renamed" {
  var theirs = Series { ..far_series(), name: "Raven Ridge" }
  for at in 0..6 { theirs.rocks[at].name = Name("RR-{at + 1}") }
  theirs.model.parent = "RR-1"
  theirs.explanations = [Explanation { team: "Picks", idea: "Olivine", model: theirs.model }]
  tab = open_tab("/")
  open_file_of(tab, theirs)
  expect tab.is_visible("Raven Ridge: added 1 new explanation.")
  expect tab.count(css("[data-oxide=mgo] .rock")) == 9
  expect warnings(tab) == [warning_of("RR-1, RR-2, RR-3, RR-4, RR-5 and 1 more")]

  wait(1m)
  for control in ["Dismiss", "Undo"] { tab.click(control) }
  expect tab.is_visible("Series: Raven Ridge")
  rename_open_series(tab, "Our Ridge")
  open_file_of(tab, theirs)
  expect tab.is_visible("Series: Raven Ridge") and tab.count(css("[data-oxide=mgo] .rock")) == 6
  expect warnings(tab) == []
}

// Each of the file's rocks is off in one oxide, by just its tolerance or by a hundredth more.
test "the warning names just the rocks that differ, in our order, whichever oxide is off" {
  set_time_limit(120s)
  tab = open_tab("/")
  var draws = random.new(1)
  for chances in 0..=9 {
    var theirs = practice.raven_ridge(), differing = List<Text>()
    for at, ours in practice.raven_ridge().rocks {
      oxide = Oxide.all[(at + chances) % 9]
      beyond = if draws.below(9) < chances { 1 } else { 0 }
      if beyond > 0 { differing.push(ours.name) }
      theirs.rocks[8 - at] =
        shifted(ours, oxide, [1, -1][draws.below(2)] * (oxide.tolerance + beyond))
    }

    open_file_of(tab, theirs)
    wait(1m)
    expect warnings(tab) == match differing.size {
      0 => []
      1..=5 => [warning_of(differing.join(", "))]
      else => [warning_of("{differing[..5].join(", ")} and {differing.size - 5} more")]
    }

    if not differing.is_empty() { tab.click("Dismiss") }
  }
}

test "a file that joins by its samples, under another name, is warned of too" {
  var theirs = Series { ..practice.raven_ridge(), name: "The ridge" }
  theirs.rocks[8].k2o = 1.64
  tab = open_tab("/")
  open_file_of(tab, theirs)
  expect tab.is_visible("Series: Raven Ridge") and warnings(tab) == [warning_of("RR-9")]
}
