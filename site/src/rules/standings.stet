// Ranks the teams' explanations. They're all scored afresh, on the rocks as those are now.
import ./fit { Score }
import ./rock { Rock }
import ./series { Explanation, Outcome }

// `number` is the explanation's position among those saved. There's no outcome if its parent isn't
// among the rocks.
pub data Standing { key number: Int, explanation: Explanation, outcome: Outcome?, score: Score? }

// One that has no score ranks below all that have.
fn Standing.merit(self) -> Int {
  if @score is some(score) { score } else { -1 }
}

pub fn rank(rocks: [Rock], explanations: [Explanation]) -> List<Standing> {
  claim is_permutation(result.map(standing => standing.explanation), explanations)
  claim every standing in result {
    standing.score == series.outcome(rocks, standing.explanation.model)?.fit?.score()
  }

  claim every at in 1..result.size { result[at - 1].merit() >= result[at].merit() }

  var standings = List<Standing>()
  for number, explanation in explanations {
    outcome = series.outcome(rocks, explanation.model)
    standings.push(Standing { number, explanation, outcome, score: outcome?.fit?.score() })
  }

  standings.sorted_by(standing => -standing.merit())
}

// Equal scores share a place.
pub fn place_of(standing: Standing, standings: [Standing]) -> Int? {
  if standing.score is none { return none }
  1 + standings.count(other => other.merit() > standing.merit())
}
