import ./outcome { outcome_of }
import ./practice
import ./rock { Hundredths, Percent }

fn renaming(place: Series, at: Int, name: Name) -> Correction {
  Correction { before: place.rocks[at], after: Rock { ..place.rocks[at], name } }
}

test "parents follow their rocks, even when two swap names" {
  var place = practice.raven_ridge()
  place.correct([renaming(place, 0, "RR-3"), renaming(place, 2, "RR-1")])
  expect place.model.parent == "RR-3"
  expect place.explanations.map(saved => saved.model.parent) == ["RR-3", "RR-3", "RR-1"]
}

// The grid hands over each row with the name and figures that were pasted, and the row's own tick.
fn paste(edit place: Series, pasted: [Rock]) {
  corrections = List.filled_by(pasted.size, at => {
    before = place.rocks[at]
    Correction { before, after: Rock { ..pasted[at], is_counted: before.is_counted } }
  })

  place.correct(corrections)
}

test "pasting whole rocks back, in any order, changes no score and no tick" (
  swaps: List<(u8, u8)>,
  ticks: [Bool; 9],
  has_twins: Bool,
) {
  set_time_limit(120s)
  var ridge = practice.raven_ridge()
  if has_twins { ridge.rocks[1] = Rock { ..ridge.rocks[0], name: "RR-2" } }
  for at, is_ticked in ticks { ridge.rocks[at].is_counted = is_ticked }
  var pasted = copy ridge.rocks, after = copy ridge
  for (first, second) in swaps { pasted.swap(first % 9, second % 9) }

  paste(edit after, pasted)
  expect after == Series { ..ridge, rocks: pasted }
  expect outcome_of(after.rocks, after.model)?.fit?.score()
    == outcome_of(ridge.rocks, ridge.model)?.fit?.score()
}

test "where figures change too, a row is renamed only if both of its names are its own" {
  var ridge = practice.raven_ridge()
  for edit rock in ridge.rocks { rock.is_counted = false }
  names: List<Name> = ["Dike", "rr-3", "Sill"]
  paste(edit ridge, names.map(name => Rock { name, sio2: 50 }))

  // RR-1 is renamed, RR-2 is removed, RR-3 has moved up, and Sill is added.
  expect ridge.rocks[..4].map(rock => rock.is_counted) == [false, false, true, false]
  expect ridge.explanations.map(saved => saved.model.parent) == ["Dike", "Dike", "rr-3"]
  expect ridge.model.parent == "Dike"
}

test "two rocks can't have one name" {
  var place = practice.raven_ridge()
  expect place.correct([renaming(place, 1, "rr-1")]) fails NameTaken { name: "rr-1" }
  place.correct([renaming(place, 1, "Rock 10")])
  place.add_blank_rock()
  expect place.rocks.last()?.name == "Rock 11"
}

test "an explanation is new if its team, its idea, its parent or a stage differs" {
  var place = practice.raven_ridge(), other = copy place.explanations[0]
  other.model.parent = "rr-1"
  expect not place.keep(other)
  match each("team", "idea", "parent", "stage") {
    "team" => other.team = "Picks"
    "idea" => other.idea = "Gabbro"
    "parent" => other.model.parent = "RR-2"
    else => other.model.stages[0].steps += 1
  }

  expect place.keep(other)
}

test "an import replaces the analyses that it names, in any letters, and adds the rest" {
  var place = practice.raven_ridge()
  place.count_rock("RR-2", false)
  place.take_in([Rock { name: "New", mgo: 3 }, Rock { name: "rr-2", sio2: 51 }])
  expect place.rocks[1] == Rock { name: "RR-2", sio2: 51, is_counted: false }
  expect place.rocks[9..] == [Rock { name: "New", mgo: 3 }]
}
