import ./model { Model }
import ./outcome { outcome_of }
import ./practice
import ./rock { Hundredths, Percent }
import ./series { Correction }

fn from_another_team() -> Handout {
  var theirs = Handout(practice.raven_ridge())
  theirs.rocks[1].sio2 = 51
  theirs.explanations[0].team = "Picks"
  theirs.explanations[0].model.parent = "rr-1"
  theirs
}

test "only new explanations are added, to the series with that name, whose rocks stay" {
  var shelf = practice.all()
  expect from_another_team().file_in(edit shelf, 2) == 0
  expect shelf[0].explanations.size == 4
    and shelf[0].explanations[3] == from_another_team().explanations[0]
  expect shelf[0].rocks == practice.raven_ridge().rocks and shelf[1..] == practice.all()[1..]
}

test "the rocks that a series lacks go after its own, in the file's order, once each and unticked" {
  var shelf = practice.all(), theirs = from_another_team()
  shelf[0].count_rock("RR-2", false)
  ours = copy shelf[0].rocks
  theirs.rocks = [
    Rock { name: "Sill", mgo: 3 },
    Rock { name: "rr-2", sio2: 51 },
    Rock { name: "Dike", is_counted: false },
    Rock { name: "SILL", mgo: 4 },
  ]
  expect theirs.file_in(edit shelf, 1) == 0
  expect shelf[0].rocks[..9] == ours
  expect shelf[0].rocks[9..]
    == [Rock { name: "Sill", mgo: 3, is_counted: false }, Rock { name: "Dike", is_counted: false }]
}

test "another name for the open series is recognized by its samples" {
  var shelf = practice.all()
  expect Handout { ..from_another_team(), name: "The ridge" }.file_in(edit shelf, 0) == 0
  expect shelf.size == 3 and shelf[0].explanations.size == 4
}

test "an unknown series is added whole, with each sample once" {
  var shelf = practice.all(), theirs = Handout { ..from_another_team(), name: "The ridge" }
  theirs.rocks.push(theirs.rocks[0])
  expect theirs.file_in(edit shelf, 1) == 3
  expect shelf[3].rocks.size == 9 and shelf[3].explanations.size == 3
}

test "a file goes to the open series if it has all its samples, before one that has its name" {
  var shelf = practice.all()
  shelf[1].rocks = shelf[0].rocks
  expect from_another_team().file_in(edit shelf, 1) == 1
  shelf[1].remove_rock("RR-9")
  expect from_another_team().file_in(edit shelf, 1) == 0
}

test "a file with no rocks doesn't join the open series, and an empty series gets a file's rocks" {
  var shelf = practice.all()
  expect Handout(Series { name: "Dry Creek" }).file_in(edit shelf, 0) == 3
  expect Handout { ..from_another_team(), name: "dry creek" }.file_in(edit shelf, 1) == 3
  expect shelf[3].name == "Dry Creek" and shelf[3].rocks == from_another_team().rocks
}

// These are the names that the page gives to new rocks.
fn numbered(name: Name, rocks: [Rock]) -> Series {
  Series {
    name,
    rocks: List.filled_by(rocks.size, at => Rock { ..rocks[at], name: Name("Rock {at + 1}") }),
  }
}

test "a file from another place doesn't join a series just because its rocks are numbered alike" {
  var shelf: List<Series> = [numbered("Dry Creek", practice.all()[1].rocks)]
  theirs = numbered("Black Butte", practice.all()[2].rocks)
  expect Handout(theirs).file_in(edit shelf, 0) == 1
  expect shelf[1].rocks == theirs.rocks
}

test "samples are recognized if most of them agree within tolerance" {
  (mgo, mistyped, home) = each((20, 9, 0), (21, 4, 0), (21, 5, 3))
  var shelf = practice.all(), theirs = Handout { ..Handout(shelf[0]), name: "The ridge" }
  for edit rock in theirs.rocks[..mistyped] {
    rock.mgo = Percent(Hundredths.units(rock.analysis().get(:mgo) + mgo))
  }

  expect theirs.file_in(edit shelf, 0) == home
}

test "a rock is disputed by its figures as entered, and only if both sides have finished it" {
  ours = Rock.analyzed("A", _ => 10)
  unfinished = each(Rock { ..ours, p2o5: none, sio2: 20 }, Rock { ..ours, sio2: 1 })
  file = Handout(Series { name: "Camp", rocks: [Rock.analyzed("A", _ => 11)] })
  expect file.disputed([ours]) == [ours] and file.disputed([unfinished]) == []
  expect Handout { ..file, rocks: [unfinished] }.disputed([ours]) == []
}

test "a file's explanations are scored once their parent is entered, in whatever letters" {
  var shelf = practice.all()
  shelf[0].remove_rock("RR-1")
  _ = from_another_team().file_in(edit shelf, 0)
  shelf[0].take_in(practice.raven_ridge().rocks)
  expect shelf[0].explanations.all(saved => outcome_of(shelf[0].rocks, saved.model) is not none)
}

test "an explanation isn't listed twice after its parent is renamed and named back" {
  var shelf = practice.all()
  (file, parent) = (Handout(shelf[0]), copy shelf[0].rocks[0])
  renamed = Rock { ..parent, name: "Dike" }
  shelf[0].correct([Correction { before: parent, after: renamed }])
  _ = file.file_in(edit shelf, 0)

  // The file brought the old name back, as a rock of its own.
  expect shelf[0].rocks[9..] == [Rock { ..parent, is_counted: false }]
  shelf[0].remove_rock("RR-1")
  shelf[0].correct([Correction { before: renamed, after: parent }])
  expect shelf[0].explanations == file.explanations
}

test "a file adds nothing the second time, though its parent was entered in between" {
  var shelf = practice.all()
  shelf[0].remove_rock("RR-1")
  _ = from_another_team().file_in(edit shelf, 0)
  shelf[0].take_in(practice.raven_ridge().rocks)
  _ = from_another_team().file_in(edit shelf, 0)
  expect shelf[0].explanations.count(saved => saved.team == "Picks") == 1
}

type Spelling = upper | lower | other
type Event = open_file(Spelling) | save | rename(Spelling) | remove | enter(Spelling)
type Events = List<Event> where it.size <= 8

table spelled(spelling: Spelling) -> Name {
  :upper => "RR-1"
  :lower => "rr-1"
  :other => "Dike"
}

fn explanation_from(parent: Str) -> Explanation {
  Explanation { team: "Picks", idea: "Olivine", model: Model { ..Model.first_try(), parent } }
}

test "no run of files, saves and renamings lists an explanation twice, or loses it" (
  events: Events,
) {
  var shelf: List<Series> = [Series { name: "Ridge", rocks: [Rock { name: "RR-1" }] }]
  for event in events {
    had_one = not shelf[0].explanations.is_empty()
    match event {
      :open_file(spelling) => {
        theirs = Series { name: "Ridge", explanations: [explanation_from(spelled(spelling))] }
        _ = Handout(theirs).file_in(edit shelf, 0)
      }
      :save => if shelf[0].rocks.first() is some(rock) {
        shelf[0].keep(explanation_from(rock.name))
      }
      :rename(spelling) => if shelf[0].rocks.first() is some(rock) {
        shelf[0].correct([Correction { before: rock, after: Rock { name: spelled(spelling) } }])
      }
      :remove => shelf[0].rocks.clear()
      :enter(spelling) => shelf[0].rocks = [Rock { name: spelled(spelling) }]
    }

    parents = shelf[0].explanations.map(saved => saved.model.parent.lower_ascii())
    expect Set.of(parents).size == parents.size and (not had_one or parents.size > 0)
  }
}
