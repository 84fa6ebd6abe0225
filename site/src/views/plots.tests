import test_tabs { css, open_tab }
import ../helpers { aim_at, only, open_with, test_hill }
import ../rules/minerals { Mineral }
import ../rules/oxides { Oxide }
import ../rules/practice

with test_tabs

// SiO₂ runs from 47.72 to 50.28 across x = 28 to 216, and MgO from 2.84 to 13.44 up y = 172 to 4.
test "the rocks and the path are plotted where their analyses put them" {
  tab = open_with(test_hill())
  mgo = "[data-oxide=mgo]"
  expect tab.texts(css("{mgo} .across")) == ["48", "49", "50"]
  expect tab.texts(css("{mgo} .up")) == ["5", "10"]
  expect tab.attribute(css("{mgo} [data-role=parent]"), "transform") == "translate(48.6 22.4)"
  expect tab.count(css("{mgo} [transform='translate(195.4 153.6)']")) == 1

  // Ten grams of olivine leave 44 g of SiO₂ and 7.74 g of MgO in 90 g, which are 48.89% and 8.6%.
  path = tab.attribute(css("{mgo} .leg"), "points") else ""
  expect path.starts_with("48.6,22.4 ") and path.ends_with(" 113.8,80.7")
}

test "every other oxide is plotted against the one that's chosen" {
  tab = open_with(test_hill())
  expect tab.texts(css(".plot b")) == ["TiO₂", "Al₂O₃", "FeO", "MgO", "CaO", "Na₂O", "K₂O", "P₂O₅"]
  tab.type("Plot against", "mgo")
  expect tab.texts(css(".plot b")) == ["SiO₂", "TiO₂", "Al₂O₃", "FeO", "CaO", "Na₂O", "K₂O", "P₂O₅"]
  expect tab.attribute(css("[data-oxide=sio2] [data-role=parent]"), "transform")
    == "translate(195.4 153.6)"
}

test "pointing at a rock picks it out on every plot, and gives its figures" {
  tab = open_with(test_hill())
  parent = css("[data-oxide=mgo] [data-role=parent]")
  tab.hover(parent)
  expect tab.count(css(".pointed[data-role=parent]")) == 8 and tab.count(css(".pointed")) == 8
  expect tab.attribute(parent, "data-tip") == "A, basalt: 12.28% MgO, 48.00% SiO₂"
  tab.hover("Hint")
  expect tab.count(css(".pointed")) == 0
}

// In a stage of olivine alone, that's the way that the path goes: 65.2 across and 58.3 down.
test "pointing at a mineral shows which way it drives the liquid" {
  tab = open_with(test_hill())
  tab.hover("Hold Olivine in stage 1")
  expect tab.attribute(css("[data-oxide=mgo] .pull"), "transform")
    == "translate(48.6 22.4) rotate(42)"
  tab.hover("Hint")
  expect tab.count(css(".pull")) == 0
}

// Five grams of olivine leave 46 g of SiO₂ and 10.01 g of MgO in 95 g.
test "a later stage starts where the last one ended, and each rock is tied to its nearest liquid" {
  tab = open_with(test_hill())
  tab.click("Split stage 1")
  second = tab.attribute(css("[data-oxide=mgo] .stage-2 .leg"), "points") else ""
  expect second.starts_with("79.5,50.0 ") and second.ends_with(" 113.8,80.7")
  expect tab.count(css("[data-oxide=mgo] .tie[points='195.4,153.6 113.8,80.7']")) == 1
  tab.hover("Hold Olivine in stage 2")
  expect tab.attribute(css("[data-oxide=mgo] .pull"), "transform")
    == "translate(79.5 50.0) rotate(42)"
}

test "a rock can be picked out on the plots without a mouse" {
  tab = open_with(test_hill())
  tab.type("Pick out", "A")
  expect tab.count(css(".pointed[data-role=parent]")) == 8 and tab.count(css(".pointed")) == 8
  expect tab.texts(css(".picker span"))[..2] == ["48.00% SiO₂", "1.20% TiO₂"]
  tab.hover(css("[data-oxide=mgo] [data-tip^='B,']"))
  expect tab.count(css(".pointed[data-role=parent]")) == 0
  tab.hover("Hint")
  expect tab.count(css(".pointed[data-role=parent]")) == 8
  tab.type("Pick out", "")
  expect tab.count(css(".pointed")) == 0 and tab.count(css(".picker span")) == 0
}

test "whatever pointing at a rock shows, choosing it shows too" {
  set_time_limit(120s)
  var hill = test_hill()
  hill.rocks[2].sio2 = 45
  tab = open_with(hill)
  tab.click(each("Crystallize", "Teams"))
  for name in ["A", "B", "C"] {
    tab.type("Pick out", name)
    figures = tab.texts(css(".picker span"))
    for oxide in Oxide.all[1..] {
      dot = "[data-oxide={oxide.name}] [data-tip^='{name},']"
      expect tab.count(css("{dot}.pointed")) == 1 and tab.count(css(".pointed")) == 8
      tip = tab.attribute(css(dot), "data-tip") else ""
      expect tip.ends_with(": {figures[Int(oxide)]}, {figures[0]}")
    }
  }
}

test "a plot points to a last liquid that's outside it, and keeps its axes" {
  tab = open_tab("/")
  expect tab.texts(css(".plot:has(.path-end) b")) == ["TiO₂", "CaO"]
  expect tab.texts(css(".path-end text")) == ["2.95 TiO₂", "5.15 CaO"]
  expect tab.count(css("[data-oxide=tio2] .path-end [transform$=' 8.0) rotate(-90)']")) == 1
  expect tab.count(css("[data-oxide=cao] .path-end [transform$=' 168.0) rotate(90)']")) == 1
  expect tab.texts(css("[data-oxide=tio2] .up")) == ["1.5", "2.0"]
  expect tab.texts(css("[data-oxide=cao] .up")) == ["6", "8", "10", "12"]
  for elsewhere in ["Rock names", "Teams"] {
    tab.click(elsewhere)
    expect tab.count(css(".path-end")) == 0
  }
}

// Taking 25 g of olivine leaves 38 g of SiO₂, 0.93 g of MgO and 0.6 g of K₂O in 75 g.
test "the mark of a last liquid gives each figure that's off its axis" {
  tab = open_with(test_hill())
  expect tab.count(css(".path-end")) == 0
  tab.type("Crystals in stage 1", "25")
  (mgo, k2o) = ("[data-oxide=mgo] .path-end", "[data-oxide=k2o] .path-end")
  expect tab.texts(css("{mgo} text")) == ["1.24 MgO, 50.67 SiO₂"]
  expect tab.attribute(css("{mgo} path"), "transform") == "translate(212.0 168.0) rotate(45)"

  // K₂O runs from 0.55 to 1.00.
  expect tab.texts(css("{k2o} text")) == ["50.67 SiO₂"]
  expect tab.attribute(css("{k2o} path"), "transform") == "translate(212.0 78.7) rotate(0)"
  tab.type("Plot against", "mgo")
  expect tab.texts(css("{k2o} text")) == ["1.24 MgO"]
  expect tab.attribute(css("{k2o} path"), "transform") == "translate(32.0 78.7) rotate(180)"
}

// Taking 20 g of quartz leaves 28 g of SiO₂ in 80 g.
test "the plot of rock names points to a last liquid too" {
  var hill = test_hill()
  hill.model.stages = [only(:quartz, 200)]
  tab = open_with(hill)
  tab.click("Rock names")
  expect tab.texts(css(".path-end text")) == ["35.00 SiO₂"]
}

test "wherever the path leaves a plot, its figures are inside the frame and clear of the rocks" {
  set_time_limit(120s)
  var ridge = practice.raven_ridge()
  mineral = each(Mineral.augite, :sodic_plagioclase, :quartz)
  ridge.model.stages = [only(mineral, 400)]
  tab = open_with(ridge)
  for across in [Oxide.sio2, :mgo] {
    tab.type("Plot against", across.name)
    expect tab.count(css(".path-end")) > 0
    for oxide in Oxide.all {
      plot = "[data-oxide={oxide.name}]"
      if tab.count(css("{plot} .path-end")) == 0 { continue }
      label = tab.bounding_box(css("{plot} .path-end text"))
      frame = tab.bounding_box(css("{plot} .axes rect"))
      expect frame.x <= label.x and label.x + label.width <= frame.x + frame.width
      expect frame.y <= label.y and label.y + label.height <= frame.y + frame.height
      expect not tab.bounding_boxes(css("{plot} circle.dot")).any(dot => dot.overlaps(label))
    }
  }
}

// Twenty grams of olivine lead from A to B, and the test at the top has their places.
test "a proposal picks out its rock, and draws its path on the same axes, until a slider moves" {
  tab = open_with(test_hill())
  mgo = "[data-oxide=mgo]"
  aim_at(tab, 1, "B")
  expect tab.count(css(".pointed")) == 8 and tab.count(css(".proposed")) == 8
  expect tab.attribute(css("{mgo} .pointed"), "transform") == "translate(195.4 153.6)"
  proposed = tab.attribute(css("{mgo} .proposed"), "points") else ""
  expect proposed.starts_with("48.6,22.4 ") and proposed.ends_with(" 195.4,153.6")
  expect (tab.attribute(css("{mgo} .leg"), "points") else "").ends_with(" 113.8,80.7")
  expect tab.is_visible("The proposed path")

  tab.type("Crystals in stage 1", "11")
  expect tab.count(css(".pointed, .proposed")) == 0 and not tab.is_visible("The proposed path")
}

test "the proposed path goes on through the later stages, and isn't on the teams' plots" {
  tab = open_tab("/")
  aim_at(tab, 2, "RR-5")
  expect tab.count(css("[data-oxide=mgo] .proposed")) == 2
  tab.click("Rock names")
  expect tab.count(css(".proposed")) == 4 and tab.count(css(".pointed")) == 2
  tab.click("Teams")
  expect tab.count(css(".pointed, .proposed")) == 0
}
