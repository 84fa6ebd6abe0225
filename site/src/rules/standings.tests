import ./practice

test "the best comes first, ties share a place, and one with no parent comes last" {
  var ridge = practice.raven_ridge()
  ridge.explanations.push(Explanation { ..ridge.explanations[1], team: "Copycats" })
  ridge.remove_rock("RR-3")
  standings = rank(ridge.rocks, ridge.explanations)
  expect standings.map(standing => standing.number) == [1, 3, 0, 2]
  expect standings.map(standing => place_of(standing, standings)) == [1, 1, 3, none]
}

test "with no rocks nobody is placed, and with no explanations there are no standings" {
  ridge = practice.raven_ridge()
  standings = rank([], ridge.explanations)
  expect standings.map(standing => standing.number) == [0, 1, 2]
  expect standings.all(standing => place_of(standing, standings) is none)
  expect rank(ridge.rocks, []).is_empty()
}

test "a score of nothing is placed, and comes before no score" {
  var ridge = practice.raven_ridge()
  ridge.rocks[8] = Rock.analyzed("Bone", oxide => if oxide == :p2o5 { 100 } else { 0 })
  ridge.explanations[0].model.parent = "Lost"
  standings = rank(ridge.rocks, ridge.explanations)
  expect standings.map(standing => standing.score) == [0, 0, none]
  expect standings.map(standing => place_of(standing, standings)) == [1, 1, none]
}
