import test_tabs { BrowserTab, css, open_blank_tab, open_tab }
import ../helpers { aim_at, only, open_with, save_as, test_hill }
import ../rules/practice { lava }

with test_tabs

// Raven Ridge's second stage starts with 11%, 36% and 53% of these.
fn second_stage(tab: BrowserTab) -> List<Text> {
  ["Olivine", "Augite", "Calcic plagioclase"].map(name => tab.value("{name} in stage 2, in %"))
}

test "sliding one mineral trades with the others, and is saved" {
  tab = open_tab("/")
  tab.type("Olivine in stage 2", "55.5")
  expect second_stage(tab) == ["55.5", "18.0", "26.5"]
  expect tab.texts(css(".sum")) == ["100.0 %", "100.0 %", "100.0 %"]
  tab.reload()
  expect second_stage(tab) == ["55.5", "18.0", "26.5"]
}

test "a slider that goes to its end and back restores the other shares" {
  tab = open_tab("/")
  tab.type("Olivine in stage 2", "100")
  expect second_stage(tab) == ["100.0", "0.0", "0.0"]
  tab.type("Olivine in stage 2", "11")
  expect second_stage(tab) == ["11.0", "36.0", "53.0"] and tab.is_disabled("Undo")
}

test "a slider can be grabbed by its label, and dragged past its end" {
  tab = open_tab("/")
  tab.point_at("Augite in stage 2", 30.0, 8.0)
  tab.pointer_down()
  tab.point_at("Augite in stage 2", 300.0, 8.0)
  tab.pointer_up()
  expect second_stage(tab) == ["0.0", "100.0", "0.0"]
  tab.click("Undo")
  expect second_stage(tab) == ["11.0", "36.0", "53.0"] and tab.is_disabled("Undo")
}

test "a held share stays, and a slider stops at what's left" {
  tab = open_tab("/")
  tab.click("Hold Augite in stage 2")
  tab.type("Olivine in stage 2", "90")
  expect second_stage(tab) == ["64.0", "36.0", "0.0"]
  tab.type("Olivine in stage 2", "95")
  expect tab.value("Olivine in stage 2").to_float() == 64.0
  tab.click("Hold Calcic plagioclase in stage 2")
  expect tab.is_disabled("Olivine in stage 2") and tab.is_enabled("Augite in stage 2")
  tab.click("Hold Augite in stage 2")
  tab.type("Olivine in stage 2", "90")
  expect second_stage(tab) == ["90.0", "10.0", "0.0"]
}

test "an exact share can be typed, and nonsense changes nothing" {
  tab = open_tab("/")
  for typed in ["68.0", "lots", "120", "-1", ""] {
    tab.type("Augite in stage 2, in %", typed)
    tab.press("tab")
    expect second_stage(tab) == ["5.5", "68.0", "26.5"]
  }
}

test "a mineral joins with nothing, and leaves its share to the rest" {
  tab = open_with(test_hill())
  expect tab.is_disabled("Olivine in stage 1") and tab.is_disabled("Remove Olivine in stage 1")
  tab.click("Add a mineral to stage 1")
  tab.click("Augite")
  expect tab.value("Augite in stage 1, in %") == "0.0"
  tab.click("Remove Olivine in stage 1")
  expect tab.value("Augite in stage 1, in %") == "100.0" and tab.count(css(".part")) == 1
}

test "a stage that would run out of an oxide stops, and says why" {
  tab = open_with(test_hill())
  tab.click("Add a stage")
  tab.click("Add a stage")
  expect tab.is_visible("Stopped after 7.0 g: any more would take MgO below zero.")

  // The parent's 12.28 g of MgO is enough for 27.05 g of olivine.
  tab.type("Crystals in stage 1", "27.1")
  expect tab.texts(css(".stage-1 .alert"))
    == ["Stopped after 27.0 g: any more would take MgO below zero."]
  expect tab.texts(css(".unreached")).size == 2
  tab.click("Remove stage 1")
  expect tab.count(css(".stage .alert")) == 0 and tab.count(css(".unreached")) == 0
}

test "a stop at the last gram gives its reason on the stage, in the strip and in the standings" {
  var hill = test_hill()
  hill.rocks[0] = lava("A", [100, 0, 0, 0, 0, 0, 0, 0, 0])
  quartz = only(:quartz, 600)
  hill.model.stages = [quartz, quartz, quartz]
  tab = open_with(hill)
  expect tab.texts(css(".stage-2 .alert"))
    == ["Stopped after 39.0 g: only the last gram of liquid is left."]
  expect tab.texts(css(".unreached")) == ["Not reached, since stage 2 stopped."]
  tab.resize(390, 800)
  expect tab.texts(css(".score-strip .warning"))
    == ["Stopped: only the last gram of liquid is left"]
  tab.resize(1280, 800)
  save_as(tab, "Picks", "All quartz")
  expect tab.texts(css(".summary small")) == [
    "From A, 99.0 g of crystals in 2 stages. It stopped early: only the last gram of liquid is left.",
  ]
}

test "a stage is split in half" {
  tab = open_tab("/")
  tab.click("Split stage 2")
  expect [1, 2, 3, 4].map(n => tab.value("Crystals in stage {n}, in g"))
    == ["11.0", "19.0", "19.0", "26.0"]
}

test "choosing another parent moves the start of the path" {
  tab = open_with(test_hill())
  expect tab.count(css("option", text: "B (4.0% MgO)")) == 1
  tab.type("Start with 100 g of", "B")
  expect (tab.attribute(css("[data-oxide=mgo] .leg"), "points") else "").starts_with("195.4,153.6 ")
}

test "a run of moves is undone at once, by the button or the keys" {
  tab = open_tab("/")
  tab.type("Crystals in stage 1", "5")
  for share in ["20", "40", "55.5"] { tab.type("Olivine in stage 2", share) }
  tab.press("ctrl+z")
  expect second_stage(tab) == ["11.0", "36.0", "53.0"]
  expect tab.value("Crystals in stage 1, in g") == "5.0"
  tab.click("Redo")
  expect second_stage(tab) == ["55.5", "18.0", "26.5"]
  tab.click("Undo")
  tab.type("Crystals in stage 1", "6")
  expect tab.is_disabled("Redo")
}

test "two tabs take turns without losing each other's changes" {
  (first, second) = (open_tab("/"), open_tab("/"))
  first.type("Olivine in stage 2", "20")
  second.type("Crystals in stage 1", "5")
  expect first.is_disabled("Undo")
  first.type("Olivine in stage 2", "30")
  expect second.value("Crystals in stage 1, in g") == "5.0"
  expect second.value("Olivine in stage 2, in %") == "30.0"
}

fn open_on_phone(width: Int) -> BrowserTab {
  tab = open_blank_tab()
  tab.add_touch_screen()
  tab.resize(width, 800)
  tab.visit("/")
  tab
}

// Puts a finger on a slider's track, `along` of the way from its left end, and returns that point.
fn touch_track(tab: BrowserTab, slider: Str, along: F64) -> (F64, F64) {
  box = tab.bounding_box(slider)
  (x, y) = (box.width * along, box.height * 0.75)
  tab.finger_down(slider, x, y)
  (x, y)
}

test "a swipe up from a slider only scrolls, and a drag along it is one step of Undo" {
  set_time_limit(120s)
  (tab, augite) = (open_on_phone(390), "Augite in stage 2")
  (x, y) = touch_track(tab, augite, 0.8)
  top = tab.bounding_box(augite).y
  tab.finger_move(augite, x, y - 150.0)
  tab.finger_up()
  expect tab.bounding_box(augite).y < top - 100.0
  expect second_stage(tab) == ["11.0", "36.0", "53.0"] and tab.value(augite).to_float() == 36.0
  expect tab.texts(css(".score-strip b")).first() == "26.6" and tab.is_disabled("Undo")

  _ = touch_track(tab, augite, 0.8)
  tab.finger_move(augite, 0.0, y)
  expect second_stage(tab) == ["17.2", "0.0", "82.8"]
  tab.finger_up()
  tab.click("Undo")
  expect second_stage(tab) == ["11.0", "36.0", "53.0"] and tab.is_disabled("Undo")
}

test "no swipe up or down from a slider touches the work, Undo, Redo or a proposal" {
  set_time_limit(180s)
  tab = open_on_phone(390)
  for control in ["Split stage 3", "Add a stage", "Undo"] { tab.click(control) }
  aim_at(tab, 2, "RR-6")
  saved = tab.stored(:local, "notebook")
  slider = each("Crystals in stage 1", "Olivine in stage 2", "Magnetite in stage 3")
  setting = tab.value(slider)

  // Some swipes slant, and one begins with a slip to the side.
  for (along, slip, across, down) in [
    (0.1, 0.0, 0.0, -120.0), (0.9, 0.0, 0.0, 80.0), (0.5, 0.0, 50.0, -80.0),
    (0.7, 0.0, -50.0, 80.0), (0.3, 6.0, 6.0, -80.0),
  ] {
    (x, y) = touch_track(tab, slider, along)
    tab.finger_move(slider, x + slip, y)
    expect tab.stored(:local, "notebook") == saved
    tab.finger_move(slider, x + across, y + down)
    tab.finger_up()
    expect tab.stored(:local, "notebook") == saved and tab.value(slider) == setting
    expect tab.is_enabled("Undo") and tab.is_enabled("Redo") and tab.is_visible("Try it")
  }
}

test "after a swipe, a slider still answers to a tap, the keys and a mouse" {
  set_time_limit(120s)
  (tab, augite) = (open_on_phone(390), "Augite in stage 2")
  (x, y) = touch_track(tab, augite, 0.2)
  tab.finger_move(augite, x, y - 80.0)
  tab.finger_up()
  (way, share) = each(("tap", "82.5"), ("keys", "36.1"), ("mouse", "82.5"))
  match way {
    "tap" => {
      _ = touch_track(tab, augite, 0.8)
      tab.finger_up()
    }
    "keys" => tab.press_in(augite, "right")
    else => {
      tab.point_at(augite, 4.0 * x, y)
      tab.pointer_down()
      tab.pointer_up()
    }
  }

  expect second_stage(tab)[1] == share
}

test "on a touch screen, a share of 100.0 shows in full" {
  set_time_limit(120s)
  tab = open_on_phone(each(390, 320))
  tab.type("Augite in stage 2", "100")
  for field in ["Olivine in stage 1, in %", "Augite in stage 2, in %"] {
    expect tab.value(field) == "100.0" and not tab.overflows_horizontally(field)

    // A shortfall of under a pixel isn't overflow, but it brings a "…". The text takes just over 40
    // pixels, and the padding and border 10.
    expect tab.bounding_box(field).width >= 51.0
  }

  expect not tab.overflows_horizontally(css("html"))
}
