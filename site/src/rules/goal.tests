import ../helpers { goal_between, mix_of, only, test_hill, two_minerals }
import ./minerals { Mineral }
import ./mix { Share }

// Twenty grams of olivine take Test Hill's A exactly to its B.
fn a_to_b() -> Goal { goal_between(test_hill().rocks[0], test_hill().rocks[1]) }

test "the best amount is the one that leaves the rock" {
  expect a_to_b().best_amount(Mix.only(:olivine))
    == Shot { stage: only(:olivine, 200), distance: 0 }
}

test "the best amount of a mineral that only leads away is none" {
  goal = goal_between(test_hill().rocks[1], test_hill().rocks[0])
  expect goal.best_amount(Mix.only(:olivine)).stage.steps == 0
}

test "a stage has a distance just when it runs in full, and that's to the end of its path" (
  first: Mineral,
  second: Mineral,
  share: Share,
  steps: Steps,
) {
  (goal, stage) = (a_to_b(), two_minerals(first, second, share, steps))
  run = melt.crystallize(test_hill().rocks[0].analysis(), [stage])
  if run.stop is none {
    expect goal.distance(stage) == fit.distance(Composition(run.liquid), goal.rock)
  } else {
    expect goal.distance(stage) is none
  }
}

test "the last gram can't be taken" {
  silica = Amounts { values: [melt.parent_mass / 2, 0, 0, 0, 0, 0, 0, 0, 0] }
  goal = Goal { liquid: silica, rock: Composition(silica) }
  expect goal.distance(only(:quartz, 490)) == 0
  expect goal.distance(only(:quartz, 491)) is none
}

test "settling moves the amount and the free shares, and leaves a held share alone" {
  goal = a_to_b()
  var mix = mix_of([(:olivine, 900), (:apatite, 60), (:ilmenite, 40)])
  free = goal.settle(goal.shot(Stage { mix, steps: 30 }) else panic("it runs in full"))
  expect free.distance == 0 and free.stage.steps == 200
  expect free.stage.mix == mix_of([(:olivine, 1000), (:apatite, 0), (:ilmenite, 0)])

  mix.hold(:ilmenite, true)
  held = goal.settle(goal.shot(Stage { mix, steps: 30 }) else panic("it runs in full"))
  expect held.stage.mix.parts.map(part => Int(part.share)) == [960, 0, 40]
}
