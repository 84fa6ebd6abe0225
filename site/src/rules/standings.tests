import ./practice

test "the best comes first, ties share a place, and one with no parent comes last" {
  var ridge = practice.raven_ridge()
  ridge.explanations.push(Explanation { ..ridge.explanations[1], team: "Copycats" })
  ridge.remove_rock("RR-3")
  standings = rank(ridge.rocks, ridge.explanations)
  expect standings.map(standing => standing.number) == [1, 3, 0, 2]
  expect standings.map(standing => place_of(standing, standings)) == [1, 1, 3, none]
}
