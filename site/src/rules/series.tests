import ./apportion
import ./melt { Stage, Steps }
import ./minerals { Mineral }
import ./mix { Mix }
import ./oxides { oxide_count }
import ./practice
import ./rock { Hundredths, Percent }

fn renaming(place: Series, at: Int, name: Name) -> Correction {
  Correction { old_name: place.rocks[at].name, rock: Rock { ..place.rocks[at], name } }
}

test "parents follow their rocks, even when two swap names" {
  var place = practice.raven_ridge()
  place.correct([renaming(place, 0, "RR-3"), renaming(place, 2, "RR-1")])
  expect place.model.parent == "RR-3"
  expect place.explanations.map(saved => saved.model.parent) == ["RR-3", "RR-3", "RR-1"]
}

test "two rocks can't have one name" {
  var place = practice.raven_ridge()
  expect place.correct([renaming(place, 1, "rr-1")]) fails NameTaken { name: "rr-1" }
  place.correct([renaming(place, 1, "Rock 10")])
  place.add_blank_rock()
  expect place.rocks.last()?.name == "Rock 11"
}

// These are far stranger than any lava, and may be a single oxide.
fn strange_rock(name: Name, weights: [u8; oxide_count]) -> Rock {
  even = weights.all(weight => weight == 0)
  hundredths =
    apportion.apportion(10_000, weights.map(weight => if even { 1 } else { Int(weight) }))
  Rock.analyzed(name, oxide => Percent.of(Hundredths.units(hundredths[Int(oxide)])))
}

test "only the ticked, finished rocks are scored, and the parent needn't be first or ticked" {
  var place = practice.raven_ridge()
  place.model.parent = "RR-3"
  place.count_rock("RR-3", false)
  place.count_rock("RR-5", false)
  place.rocks[6].k2o = none
  place.rocks[7].sio2 = 5.63
  found = outcome(place.rocks, place.model) else panic("RR-3 is whole")
  expect found.path[0] == place.rocks[2].sample()?.composition
  expect found.fit?.pairings.map(pairing => pairing.name)
    == ["RR-1", "RR-2", "RR-4", "RR-6", "RR-9"]
}

test "any two whole analyses get a score" (
  first: [u8; oxide_count],
  second: [u8; oxide_count],
  mineral: Mineral,
  steps: Steps,
) {
  rocks = [strange_rock("A", first), strange_rock("B", second)]
  model = Model { parent: "A", stages: [Stage { mix: Mix.only(mineral), steps }] }
  found = outcome(rocks, model)?.fit else panic("both rocks are whole")
  expect found.score() == found.pairings[0].score()
  expect first != second or found.score() == 1000
}

test "an import replaces the analyses that it names, in any letters, and adds the rest" {
  var place = practice.raven_ridge()
  place.count_rock("RR-2", false)
  place.take_in([Rock { name: "New", mgo: 3 }, Rock { name: "rr-2", sio2: 51 }])
  expect place.rocks[1] == Rock { name: "RR-2", sio2: 51, is_counted: false }
  expect place.rocks[9..] == [Rock { name: "New", mgo: 3 }]
}
