import ./practice

fn renaming(place: Series, at: Int, name: Name) -> Correction {
  Correction { old_name: place.rocks[at].name, rock: Rock { ..place.rocks[at], name } }
}

test "parents follow their rocks, even when two swap names" {
  var place = practice.raven_ridge()
  place.correct([renaming(place, 0, "RR-3"), renaming(place, 2, "RR-1")])
  expect place.model.parent == "RR-3"
  expect place.explanations.map(saved => saved.model.parent) == ["RR-3", "RR-3", "RR-1"]
}

test "two rocks can't have one name" {
  var place = practice.raven_ridge()
  expect place.correct([renaming(place, 1, "rr-1")]) fails NameTaken { name: "rr-1" }
  place.correct([renaming(place, 1, "Rock 10")])
  place.add_blank_rock()
  expect place.rocks.last()?.name == "Rock 11"
}
