// Ranks the teams' explanations. They're all scored afresh, on the rocks as those are now.
import ./fit { Score }
import ./outcome { Outcome, outcome_of }
import ./rock { Rock }
import ./series { Explanation }

// `number` is the explanation's position among those saved. There's no outcome if its parent isn't
// among the rocks.
pub data Standing { key number: Int, explanation: Explanation, outcome: Outcome?, score: Score? }

// One that has no score ranks below all that have.
fn Standing.merit(self) -> Int {
  if @score is some(score) { score } else { -1 }
}

// The claims compare the scores that are shown, so that a slip in `merit` can't hide.
spec fn outscores(first: Standing, second: Standing) -> Bool {
  match (first.score, second.score) {
    (some(higher), some(lower)) => higher > lower
    (some(_), none) => true
    (none, _) => false
  }
}

pub fn rank(rocks: [Rock], explanations: [Explanation]) -> List<Standing> {
  claim is_permutation(result.map(standing => standing.explanation), explanations)
  claim every standing in result {
    standing.score == outcome_of(rocks, standing.explanation.model)?.fit?.score()
  }

  // The path that's drawn for a team, and the row that's found by its number, are that team's own.
  claim every standing in result {
    standing.outcome == outcome_of(rocks, standing.explanation.model)
      and explanations.get(standing.number) == standing.explanation
  }

  claim every later in 0..result.size {
    every earlier in 0..later { result[later].number != result[earlier].number }
  }

  claim every at in 1..result.size { not outscores(result[at], result[at - 1]) }

  var standings = List<Standing>()
  for number, explanation in explanations {
    outcome = outcome_of(rocks, explanation.model)
    standings.push(Standing { number, explanation, outcome, score: outcome?.fit?.score() })
  }

  standings.sorted_by(standing => -standing.merit())
}

// Equal scores share a place.
pub fn place_of(standing: Standing, standings: [Standing]) -> Int? {
  claim (result is none) == (standing.score is none)
  claim if result is some(place) {
    place == 1 + standings.count(other => outscores(other, standing))
  }

  if standing.score is none { return none }
  1 + standings.count(other => other.merit() > standing.merit())
}

// No team is placed behind one that it beat, or level with it, and the best is placed first.
pub proof fn places_are_fair(standings: [Standing], ours: Standing, theirs: Standing) {
  require standings.has(ours) and standings.has(theirs)
  claim if ours.score == theirs.score { place_of(ours, standings) == place_of(theirs, standings) }
  claim if outscores(ours, theirs) and place_of(theirs, standings) is some(their_place) {
    place_of(ours, standings) is some(our_place) and our_place < their_place
  }

  claim if ours.score is not none and every other in standings { not outscores(other, ours) } {
    place_of(ours, standings) == 1
  }
}
