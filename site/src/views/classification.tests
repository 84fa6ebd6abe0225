import test_tabs { css }
import ../helpers { open_with, test_hill }
import ../rules/minerals { Mineral }
import ../rules/mix { Mix }
import ../rules/oxides { Oxide }
import ../rules/practice { lava }

// The triangle is 300 wide and 260 high, and y runs down.
fn point_of(amount: fn(Oxide) -> Int) -> (F64, F64)? {
  (iron, magnesium) = (F64(amount(:feo)), F64(amount(:mgo)))
  total = iron + magnesium + F64(amount(:na2o) + amount(:k2o))
  if total == 0.0 { return none }
  ((300.0 * magnesium + 150.0 * iron) / total, -260.0 * iron / total)
}

test "the parent is placed by its alkalis, silica, iron and magnesium" with test_tabs {
  tab = open_with(test_hill())
  tab.click("Rock names")

  // Its 48% of silica is 8/38 of the way across, and its 2.6% of alkalis is 2.6/15 of the way up.
  expect tab.attribute(css(".tas [data-role=parent]"), "transform") == "translate(156.0 258.6)"

  // Of its 25.74% of the three, iron is 10.86 and magnesium is 12.28.
  expect tab.attribute(css(".afm [data-role=parent]"), "transform") == "translate(226.4 170.3)"
  expect tab.count(css(".leg")) == 2
}

test "quartz has no pull on the triangle, which doesn't show silica" with test_tabs {
  var hill = test_hill()
  hill.model.stages[0].mix = Mix.only(:quartz)
  tab = open_with(hill)
  tab.click("Rock names")
  tab.hover("Hold Quartz in stage 1")
  expect tab.count(css(".tas .pull")) == 1 and tab.count(css(".afm .pull")) == 0
}

test "magnetite drives a rhyolite away from iron" with test_tabs {
  var hill = test_hill()
  hill.rocks[0] = lava("A", [76.00, 0.30, 13.00, 2.00, 0.40, 2.75, 4.50, 1.00, 0.05])
  hill.model.stages[0].mix = Mix.only(:magnetite)
  tab = open_with(hill)
  tab.click("Rock names")
  tab.hover("Hold Magnetite in stage 1")

  // The rock is at (73.2, 214.2), and magnetite is at (174.5, 27.8).
  expect tab.attribute(css(".afm .pull"), "transform") == "translate(73.2 214.2) rotate(119)"
}

// Taking a mineral out moves the liquid straight away from that mineral's own point.
test "every mineral pulls away from itself on the triangle" with test_tabs {
  set_time_limit(120s)
  var hill = test_hill()
  hill.rocks[0] = each(hill.rocks[0], lava("A", [82, 0, 15, 0.5, 0.1, 1.4, 0.5, 0.5, 0]))
  for mineral in Mineral.all { hill.model.stages[0].mix.add(mineral) }
  tab = open_with(hill)
  tab.click("Rock names")
  rock = hill.rocks[0].analysis()
  from = point_of(oxide => rock.get(oxide)) else panic("the rock has iron")
  for mineral in Mineral.all {
    tab.hover("Hold {mineral.label} in stage 1")
    source = point_of(oxide => mineral.content(oxide)) else {
      expect tab.count(css(".afm .pull")) == 0
      continue
    }

    degrees = (from.1 - source.1).atan2(from.0 - source.0).to_degrees()
    expect (tab.attribute(css(".afm .pull"), "transform") else "").ends_with(
      "rotate({degrees.to_fixed(0)})"
    )
  }
}
