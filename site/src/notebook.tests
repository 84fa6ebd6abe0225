import json
import random
import test_tabs { BrowserTab, css, open_tab, role }
import ./helpers {
  choose, delete_open_series, rename_open_series, saved_shelf, second_stage, start_own_series,
}
import ./rules/practice

with test_tabs

// A run of moves starts each move again from an old copy of the notebook. So one slider is moved
// between all the other changes, which it mustn't take back.
test "no change loses an earlier one, and Undo and Redo retrace them all" {
  set_time_limit(120s)
  tab = open_tab("/")
  var shelf = practice.all()
  var versions: List<List<Series>> = [shelf]
  for turn in 0..6 {
    match turn {
      0 => {
        tab.type("Crystals in stage 1", "5")
        shelf[0].model.stages[0].steps = 50
      }
      1 => {
        tab.click("Remove stage 3")
        shelf[0].model.stages.truncate(2)
      }
      2 => {
        tab.type("Crystals in stage 1", "6")
        shelf[0].model.stages[0].steps = 60
      }
      3 => {
        choose(tab, "Cinder Lake")
        tab.type("Crystals in stage 1", "7")
        shelf[1].model.stages[0].steps = 70
      }
      4 => {
        delete_open_series(tab)
        _ = shelf.remove(1)
      }
      else => {
        tab.type("Crystals in stage 1", "8")
        shelf[0].model.stages[0].steps = 80
      }
    }

    expect saved_shelf(tab) == shelf
    versions.push(shelf)
  }

  for earlier in reverse versions[..6] {
    tab.press("ctrl+z")
    expect saved_shelf(tab) == earlier
  }

  expect tab.is_disabled("Undo")
  for later in versions[1..] {
    tab.press("ctrl+shift+z")
    expect saved_shelf(tab) == later
  }

  expect tab.is_disabled("Redo")
}

test "a run of moves is undone at once, by the button or the keys" {
  tab = open_tab("/")
  tab.type("Crystals in stage 1", "5")
  for share in ["20", "40", "55.5"] { tab.type("Olivine in stage 2", share) }
  tab.press("ctrl+z")
  expect second_stage(tab) == ["11.0", "36.0", "53.0"]
  expect tab.value("Crystals in stage 1, in g") == "5.0"
  tab.click("Redo")
  expect second_stage(tab) == ["55.5", "18.0", "26.5"]
  tab.click("Undo")
  tab.type("Crystals in stage 1", "6")
  expect tab.is_disabled("Redo")
}

test "two tabs take turns without losing each other's changes" {
  (first, second) = (open_tab("/"), open_tab("/"))
  first.type("Olivine in stage 2", "20")
  second.type("Crystals in stage 1", "5")
  expect first.is_disabled("Undo")
  first.type("Olivine in stage 2", "30")
  expect second.value("Crystals in stage 1, in g") == "5.0"
  expect second.value("Olivine in stage 2, in %") == "30.0"
}

test "Undo can't erase what another tab has done since" {
  set_time_limit(120s)
  (first, second) = (open_tab("/"), open_tab("/"))
  first.click("Remove stage 3")
  expect first.is_enabled("Undo")
  second.type("Crystals in stage 1", "5")
  first.press("ctrl+z")
  expect saved_shelf(first)[0].model.stages.map(stage => Int(stage.steps)) == [50, 380]
  expect first.is_disabled("Undo")
}

type Step = open_ridge | open_lake | open_file | add_stage | undo | redo

// The model has only the versions of the saved work, and knows nothing of which series is open.
test "there's a step to undo for each change to the work, and for nothing else" {
  set_time_limit(180s)
  tab = open_tab("/")
  tab.add_file("ridge.json", "application/json", json.encode(Handout(practice.raven_ridge())))
  var versions: List<List<Series>> = [practice.all()], at = 0
  var draws = random.new(each(0..4))
  for _ in 0..40 {
    step = Step.all[draws.below(Step.all.size)]
    match step {
      :open_ridge => choose(tab, "Raven Ridge")
      :open_lake => choose(tab, "Cinder Lake")
      :open_file => {
        tab.click("Teams")
        tab.type(css("input[type=file]"), "ridge.json")
        tab.click("Crystallize")
      }
      :add_stage => if tab.is_enabled("Add a stage") { tab.click("Add a stage") }
      :undo => tab.press("ctrl+z")
      :redo => tab.press("ctrl+shift+z")
    }

    if step == :undo {
      at = max(at - 1, 0)
    } else if step == :redo {
      at = min(at + 1, versions.size - 1)
    } else if saved_shelf(tab) != versions[at] {
      at += 1
      versions.truncate(at)
      versions.push(saved_shelf(tab))
    }

    expect saved_shelf(tab) == versions[at]
    expect tab.is_enabled("Undo") == (at > 0) and tab.is_enabled("Redo") == (at < versions.size - 1)
  }
}

test "a new name goes to its own series, while another tab looks at a different one" {
  (first, second) = (open_tab("/"), open_tab("/"))
  choose(first, "Rename this series…")
  first.type("Where are the lavas from?", "Crow Ridge")
  choose(second, "Cinder Lake")
  first.click("Rename")
  expect saved_shelf(first).map(series => Text(series.name))
    == ["Crow Ridge", "Cinder Lake", "Gannet Island"]
}

test "whatever another tab does with other series, this one stays with its own" {
  set_time_limit(120s)
  (first, second) = (open_tab("/"), open_tab("/"))
  choose(first, "Cinder Lake")
  choose(second, "Raven Ridge")
  match each("nothing", "slide", "start", "delete", "undo") {
    "nothing" => {}
    "slide" => second.type("Crystals in stage 1", "5")
    "start" => start_own_series(second, "Dry Creek")
    "delete" => delete_open_series(second)
    else => for control in ["Remove stage 1", "Undo"] { second.click(control) }
  }

  var expected = saved_shelf(first)
  edit lake = expected.first_where(series => series.name == "Cinder Lake") else panic("it's kept")
  if each(true, false) {
    first.type("Crystals in stage 1", "7")
    lake.model.stages[0].steps = 70
  } else {
    first.click("Add a stage")
    lake.model.add_stage()
  }

  expect first.is_visible("Series: Cinder Lake") and saved_shelf(first) == expected
}

test "a tab follows its series when another renames it, and a new tab opens the last one used" {
  (first, second) = (open_tab("/"), open_tab("/"))
  rename_open_series(second, "Crow Ridge")
  choose(second, "Gannet Island")
  expect first.is_visible("Series: Crow Ridge")
  expect open_tab("/").is_visible("Series: Gannet Island")
}
