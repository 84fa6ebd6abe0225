import test_tabs { BrowserTab, css, open_tab }
import ../helpers { open_with, piece_sizes, row_text, save_as, test_hill }
import ../rules/oxides { Oxide }
import ../rules/series { Explanation }

with test_tabs

fn path_of(tab: BrowserTab, color: Int) -> Text {
  tab.attribute(css("[data-oxide=mgo] .team-{color} polyline"), "points") else ""
}

fn paths_on_each_plot(tab: BrowserTab) -> List<Int> {
  Oxide.all[1..].map(oxide => tab.count(css("[data-oxide={oxide.name}] .team-path")))
}

test "saved explanations are ranked, drawn, and scored again when the rocks change" {
  tab = open_with(test_hill())
  save_as(tab, "Picks", "A little")
  tab.click("Crystallize")
  tab.type("Crystals in stage 1", "20")
  save_as(tab, "Shovels", "A lot")
  expect tab.texts(css(".summary b")) == ["Shovels", "Picks"]
  expect tab.texts(css(".place")) == ["1", "2"]
  expect tab.texts(css(".points")) == ["81.6", "5.0"]
  expect tab.texts(css(".standings td:nth-child(5)")) == ["K₂O", "MgO"]
  expect row_text(tab, ".team-misses", 1) == "Shovels 0.3 0.0 0.0 0.0 0.0 0.0 0.0 2.8 0.0"
  expect tab.count(css(".team-misses tr:has(.team-1) .within")) == 8
  expect tab.is_visible("From A, 20.0 g of crystals in 1 stage.")
  expect path_of(tab, 1).ends_with(" 195.4,153.6") and path_of(tab, 2).ends_with(" 113.8,80.7")

  tab.click("Plot A lot")
  expect path_of(tab, 1).ends_with(" 113.8,80.7") and tab.texts(css(".key .team-1")) == ["Picks"]
  expect tab.count(css("[data-oxide=mgo] .team-path")) == 1

  tab.click("Rocks")
  tab.click("Remove C")
  tab.click("Teams")
  expect tab.texts(css(".points")).first() == "100.0"
}

// These scores were worked out by a separate program, in floating point.
test "the practice teams are ranked, and one whose parent is removed is set aside" {
  tab = open_tab("/")
  tab.click("Teams")
  expect tab.texts(css(".points")) == ["70.5", "26.6", "8.4"]
  best = ".standings tr:has(.team-1) .core"
  expect piece_sizes(tab, best) == [110, 380, 260, 250]
  expect piece_sizes(tab, "{best} > :nth-child(3)") == [420, 440, 140]
  tab.click("Rocks")
  tab.click("Remove RR-3")
  tab.click("Teams")
  expect tab.texts(css(".summary b")) == ["Rock Hammers", "Hand Lenses", "Wet Boots"]
  expect tab.is_visible("Its parent, RR-3, isn't among the finished rocks.")
  expect tab.is_disabled("Plot RR-3 is the parent")
}

test "a save needs both names, remembers the team, and isn't made twice" {
  tab = open_with(test_hill())
  save_as(tab, "Picks", "A little")
  tab.click("Crystallize")
  tab.click("Save explanation")
  expect tab.value("Your team") == "Picks" and tab.is_disabled("Save")
  tab.type("The idea, in a few words", " A little ")
  tab.press("enter")
  expect tab.is_visible("That was saved already.") and tab.count(css(".summary")) == 1
}

test "opening an explanation works on a copy, and a deletion can be undone" {
  tab = open_tab("/")
  tab.click("Teams")
  tab.click("Open Magnetite comes in late")
  expect tab.texts(css(".dial b")) == ["70.5"]
  tab.type("Crystals in stage 1", "0")
  tab.click("Teams")
  tab.click("Delete One gabbro all the way")
  expect tab.texts(css(".points")) == ["70.5", "26.6"]
  tab.click("Undo")
  expect tab.count(css(".summary")) == 3
}

test "equal scores share a place, and a deletion takes just the one explanation" {
  var hill = test_hill()
  var best = copy hill.model
  best.stages[0].steps = 200
  hill.explanations = [
    Explanation { team: "Picks", idea: "A little", model: hill.model },
    Explanation { team: "Picks", idea: "A lot", model: best },
    Explanation { team: "Shovels", idea: "Plenty", model: best },
  ]
  tab = open_with(hill)
  tab.click("Teams")
  expect tab.texts(css(".place")) == ["1", "1", "3"]
  tab.click("Delete A lot")
  expect tab.texts(css(".summary b")) == ["Shovels", "Picks"]
  expect tab.texts(css(".place")) == ["1", "2"] and tab.texts(css(".points")) == ["81.6", "5.0"]
}

test "the best four paths are drawn at first, and no more than six can be ticked" {
  set_time_limit(120s)
  tab = open_tab("/")
  for number in 1..=4 {
    tab.click("Crystallize")
    save_as(tab, "Us", "Idea {number}")
  }

  expect tab.texts(css(".place")) == ["1", "2", "2", "2", "2", "2", "7"]
  expect paths_on_each_plot(tab) == List.filled(8, 4)
  for idea in ["Idea 3", "Idea 4"] { tab.click("Plot {idea}") }
  expect paths_on_each_plot(tab) == List.filled(8, 6)
  expect tab.is_disabled("Plot One gabbro all the way")
}

test "a parent that's entered again in different letters is still the parent" {
  var hill = test_hill()
  hill.explanations = [Explanation { team: "Picks", idea: "A little", model: hill.model }]
  hill.rocks[0].name = "a"
  tab = open_with(hill)
  expect tab.value("Start with 100 g of") == "a" and tab.is_visible("Scored on 2 rocks")
  expect tab.count(css("[data-oxide=mgo] [data-role=parent]")) == 1
  tab.click("Rocks")
  expect tab.texts(css(".rocks .badge")) == ["parent"]
  tab.click("Teams")
  expect tab.texts(css(".points")) == ["5.0"]
}

test "the bars have a key, with each mineral that they show" {
  tab = open_tab("/")
  tab.click("Teams")
  expect tab.texts(css(".core-key li")) == [
    "Olivine", "Augite", "Iron augite", "Calcic plagioclase", "Sodic plagioclase", "Magnetite",
    "Ilmenite", "Liquid left",
  ]
  expect tab.texts(css(".core-key li:has([data-mineral=ilmenite])")) == ["Ilmenite"]
  for idea in ["RR-3 is the parent", "Magnetite comes in late"] { tab.click("Delete {idea}") }
  expect tab.texts(css(".core-key li"))
    == ["Olivine", "Augite", "Calcic plagioclase", "Liquid left"]
  tab.click("Delete One gabbro all the way")
  expect tab.count(css(".core-key")) == 0
}
