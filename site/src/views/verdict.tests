import test_tabs { BrowserTab, css }
import ../helpers { far_series, open_with, test_hill }
import ../rules/rock { Hundredths, Percent, Rock }

with test_tabs

fn bar_lengths(tab: BrowserTab) -> List<F64> {
  tab.bounding_boxes(css(".misses .track i")).map(box => box.width)
}

test "the score, the worst oxide and each miss follow the sliders" {
  tab = open_with(test_hill())

  // The liquid gets no lower than 8.6% MgO, and both rocks have 4%. That's 23 tolerances.
  expect tab.texts(css(".worst")) == [
    "Worst match: MgO (magnesium). The liquid is typically 4.60 wt% off, and too rich in it overall.",
  ]
  expect tab.texts(css(".worst-plot b")) == ["MgO"] and tab.is_visible("Far from the rocks")

  // Now B is exact, and C is out by 0.4 tolerances of SiO₂ and 4 of K₂O. The mean square is
  // 16.16 / 18, which scores 100 / (1 + 0.898 / 4).
  tab.type("Crystals in stage 1", "20")
  expect tab.texts(css(".dial b")) == ["81.6"] and tab.is_visible("Scored on 2 rocks")
  expect tab.texts(css(".worst")) == [
    "Worst match: K₂O (potassium). The liquid is typically 0.14 wt% off, and too poor in it overall.",
  ]
  expect tab.texts(css(".times")).join(" ") == "0.3× 0.0× 0.0× 0.0× 0.0× 0.0× 0.0× 2.8× 0.0×"
  expect tab.count(css(".dial[style*='81.6%']")) == 1
  expect tab.count(css(".worst-oxide i[style*=' 47.14']")) == 1
  expect tab.count(css(".beyond")) == 1 and tab.texts(css(".worst-plot b")) == ["K₂O"]
}

// With B left out, C alone is scored. It's B with some K₂O swapped for SiO₂.
test "the remark and the worst match follow the size of the miss" {
  (k2o, score, remark, worst) = each(
    (79, "98.2", "A superb match", "0.04 wt% off, which is within tolerance."),
    (65, "89.9", "A good match", "0.10 wt% off, and too rich in it overall."),
    (95, "69.0", "Getting close", "0.20 wt% off, and too poor in it overall."),
    (115, "35.7", "On the trail", "0.40 wt% off, and too poor in it overall."),
  )
  var hill = test_hill()
  hill.model.stages[0].steps = 200
  hill.rocks[1].is_counted = false
  hill.rocks[2].k2o = Percent(Hundredths.units(k2o))
  hill.rocks[2].sio2 = Percent(Hundredths.units(5075 - k2o))
  tab = open_with(hill)
  expect tab.texts(css(".dial b")) == [score] and tab.texts(css(".score h2")) == [remark]
  expect tab.texts(css(".worst"))
    == ["Worst match: K₂O (potassium). The liquid is typically {worst}"]
  tab.resize(390, 800)
  expect tab.texts(css(".score-strip b")) == [score, "K₂O"]
}

test "a perfect fit blames no oxide" {
  var hill = test_hill()
  hill.rocks[2].is_counted = false
  tab = open_with(hill)
  tab.type("Crystals in stage 1", "25")
  expect tab.texts(css(".dial b")) == ["100.0"] and tab.is_visible("Every oxide matches exactly.")
  expect tab.count(css(".worst-plot")) == 0
}

test "without a parent or another rock, it says why there's no score" {
  var hill = test_hill()
  hill.rocks.truncate(1)
  hill.model.parent = ""
  tab = open_with(hill)
  expect tab.is_visible("There's no score until you choose a parent.")
  tab.type("Start with 100 g of", "A")
  expect tab.is_visible("There's no score until there's a rock to match, besides the parent.")
}

test "misses that balance are called neither too rich nor too poor" {
  var hill = test_hill()
  hill.model.stages[0].steps = 0
  hill.rocks[1] = Rock { ..hill.rocks[0], name: "B", sio2: 48.2, k2o: 0.4 }
  hill.rocks[2] = Rock { ..hill.rocks[0], name: "C", sio2: 47.8, k2o: 0.8 }
  expect open_with(hill).texts(css(".worst")) == [
    "Worst match: K₂O (potassium). The liquid is typically 0.20 wt% off, too rich for some rocks and too poor for others.",
  ]
}

test "far from the rocks, the biggest miss has the longest bar and the smallest the shortest" {
  tab = open_with(far_series())
  (misses, bars) = (tab.texts(css(".times")), bar_lengths(tab))
  expect misses[5] == "36.6×" and bars.count(bar => bar < bars[5]) == 8
  expect misses[8] == "8.8×" and bars.count(bar => bar > bars[8]) == 8
}

test "the bars and the tolerance's line share one scale, which has room for every miss" {
  set_time_limit(120s)
  tab = open_with(each(test_hill(), far_series()))
  for grams in 0..=20 by 4 {
    tab.type("Crystals in stage 1", "{grams}")
    misses = tab.texts(css(".times")).filter_map(text => text.replace("×", "").to_float())
    track = tab.bounding_boxes(css(".misses .track"))[0].width
    style = tab.attribute(css(".misses"), "style") else ""
    line =
      style.replace("--tolerance:", "").cut('%').0.trim().to_float() else panic("there's a line")
    expect misses.size == 9
    for at, bar in bar_lengths(tab) {
      // The figures are rounded to a tenth.
      expect bar <= track and (bar / track * 100.0 / line - misses[at]).abs() < 0.06
    }
  }
}
