import ./outcome { outcome_of }
import ./practice

test "a split loses no crystals, and there are always from one to six stages" {
  var model = Model.first_try()
  model.slide(:amount(0), 101)
  model.remove_stage(0)
  model.split_stage(0)
  for _ in 0..9 { model.add_stage() }
  model.split_stage(0)
  expect model.stages.map(stage => Int(stage.steps)) == [51, 50, 100, 100, 100, 100]
}

test "a split doesn't move the path, even in a stage that stops" (steps: Steps) {
  at = each(0..3)
  var ridge = practice.raven_ridge()
  ridge.model.stages[at].steps = steps
  whole = outcome_of(ridge.rocks, ridge.model) else panic("RR-1 is finished")
  ridge.model.split_stage(at)
  expect outcome_of(ridge.rocks, ridge.model) is some(split)
    and split.path == whole.path
    and split.run.stop == whole.run.stop
}
