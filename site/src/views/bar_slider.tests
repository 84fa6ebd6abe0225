import test_tabs { BrowserTab, css, open_blank_tab, open_tab }
import ../helpers { aim_at, second_stage }

with test_tabs

fn open_on_phone(width: Int) -> BrowserTab {
  tab = open_blank_tab()
  tab.add_touch_screen()
  tab.resize(width, 800)
  tab.visit("/")
  tab
}

// Puts a finger on a slider's track, `along` of the way from its left end, and returns that point.
fn touch_track(tab: BrowserTab, slider: Str, along: F64) -> (F64, F64) {
  box = tab.bounding_box(slider)
  (x, y) = (box.width * along, box.height * 0.75)
  tab.finger_down(slider, x, y)
  (x, y)
}

test "an exact share can be typed, and nonsense changes nothing" {
  tab = open_tab("/")
  for typed in ["68.0", "lots", "120", "-1", ""] {
    tab.type("Augite in stage 2, in %", typed)
    tab.press("tab")
    expect second_stage(tab) == ["5.5", "68.0", "26.5"]
  }
}

test "a slider can be grabbed by its label, and dragged past its end" {
  tab = open_tab("/")
  tab.point_at("Augite in stage 2", 30.0, 8.0)
  tab.pointer_down()
  tab.point_at("Augite in stage 2", 300.0, 8.0)
  tab.pointer_up()
  expect second_stage(tab) == ["0.0", "100.0", "0.0"]
  tab.click("Undo")
  expect second_stage(tab) == ["11.0", "36.0", "53.0"] and tab.is_disabled("Undo")
}

test "a swipe up from a slider only scrolls, and a drag along it is one step of Undo" {
  set_time_limit(120s)
  (tab, augite) = (open_on_phone(390), "Augite in stage 2")
  (x, y) = touch_track(tab, augite, 0.8)
  top = tab.bounding_box(augite).y
  tab.finger_move(augite, x, y - 150.0)
  tab.finger_up()
  expect tab.bounding_box(augite).y < top - 100.0
  expect second_stage(tab) == ["11.0", "36.0", "53.0"] and tab.value(augite).to_float() == 36.0
  expect tab.texts(css(".score-strip b")).first() == "26.6" and tab.is_disabled("Undo")

  _ = touch_track(tab, augite, 0.8)
  tab.finger_move(augite, 0.0, y)
  expect second_stage(tab) == ["17.2", "0.0", "82.8"]
  tab.finger_up()
  tab.click("Undo")
  expect second_stage(tab) == ["11.0", "36.0", "53.0"] and tab.is_disabled("Undo")
}

test "no swipe up or down from a slider touches the work, Undo, Redo or a proposal" {
  set_time_limit(180s)
  tab = open_on_phone(390)
  for control in ["Split stage 3", "Add a stage", "Undo"] { tab.click(control) }
  aim_at(tab, 2, "RR-6")
  saved = tab.stored(:local, "notebook")
  slider = each("Crystals in stage 1", "Olivine in stage 2", "Magnetite in stage 3")
  setting = tab.value(slider)

  // Some swipes slant, and one begins with a slip to the side.
  for (along, slip, across, down) in [
    (0.1, 0.0, 0.0, -120.0), (0.9, 0.0, 0.0, 80.0), (0.5, 0.0, 50.0, -80.0),
    (0.7, 0.0, -50.0, 80.0), (0.3, 6.0, 6.0, -80.0),
  ] {
    (x, y) = touch_track(tab, slider, along)
    tab.finger_move(slider, x + slip, y)
    expect tab.stored(:local, "notebook") == saved
    tab.finger_move(slider, x + across, y + down)
    tab.finger_up()
    expect tab.stored(:local, "notebook") == saved and tab.value(slider) == setting
    expect tab.is_enabled("Undo") and tab.is_enabled("Redo") and tab.is_visible("Try it")
  }
}

test "after a swipe, a slider still answers to a tap, the keys and a mouse" {
  set_time_limit(120s)
  (tab, augite) = (open_on_phone(390), "Augite in stage 2")
  (x, y) = touch_track(tab, augite, 0.2)
  tab.finger_move(augite, x, y - 80.0)
  tab.finger_up()
  (way, share) = each(("tap", "82.5"), ("keys", "36.1"), ("mouse", "82.5"))
  match way {
    "tap" => {
      _ = touch_track(tab, augite, 0.8)
      tab.finger_up()
    }
    "keys" => tab.press_in(augite, "right")
    else => {
      tab.point_at(augite, 4.0 * x, y)
      tab.pointer_down()
      tab.pointer_up()
    }
  }

  expect second_stage(tab)[1] == share
}

test "on a touch screen, a share of 100.0 shows in full" {
  set_time_limit(120s)
  tab = open_on_phone(each(390, 320))
  tab.type("Augite in stage 2", "100")
  for field in ["Olivine in stage 1, in %", "Augite in stage 2, in %"] {
    expect tab.value(field) == "100.0" and not tab.overflows_horizontally(field)

    // A shortfall of under a pixel isn't overflow, but it brings a "…". The text takes just over 40
    // pixels, and the padding and border 10.
    expect tab.bounding_box(field).width >= 51.0
  }

  expect not tab.overflows_horizontally(css("html"))
}
