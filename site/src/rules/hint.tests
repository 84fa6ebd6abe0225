import ./practice

fn score_of(rocks: [Rock], model: Model) -> Score? { outcome_of(rocks, model)?.fit?.score() }

test "following the hints improves Raven Ridge, and leaves a held share alone" {
  set_time_limit(120s)
  var ridge = practice.raven_ridge()
  ridge.model.stages[2].mix.hold(:sodic_plagioclase, true)
  for _ in 0..3 {
    hint = best_hint(ridge.rocks, ridge.model) else panic("the model is far from the best")
    expect score_of(ridge.rocks, hint.model) == hint.score()
    ridge.model = hint.model
  }

  expect (score_of(ridge.rocks, ridge.model) else 0) > 600
  expect ridge.model.stages[2].mix.share_of(:sodic_plagioclase) == 470
}
