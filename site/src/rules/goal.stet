// Measures how near one stage ends to one rock, and moves its sliders until none brings it nearer.
// It's all in whole numbers, so it agrees exactly with the path that the page draws.
import ./composition { Composition }
import ./fit
import ./melt { Layer, Stage, Steps, max_steps, parent_steps, step_mass }
import ./mix { Mix }
import ./oxides { Amounts, Oxide }

pub const last_gram = (parent_steps - max_steps) * step_mass

// The masses in the liquid that a stage starts with, and the rock that it's aimed at.
pub data Goal { liquid: Amounts, rock: Composition }

// Returns none unless the stage runs in full.
pub fn Goal.distance(self, stage: Stage) -> Int? {
  claim (result is not none) == stage.fits_in(@liquid)

  proof mix.oxides_make_up_the_mix(stage.mix)
  @distance_after(stage.steps, Amounts.by(oxide => stage.mix.content(oxide)))
}

fn Goal.distance_after(self, steps: Steps, per_step: Amounts) -> Int? {
  claim (result is not none)
    == ((every oxide: Oxide { steps * per_step.get(oxide) <= @liquid.get(oxide) })
      and @liquid.values.sum() - steps * per_step.values.sum() >= last_gram)

  left = Amounts.by(oxide => @liquid.get(oxide) - steps * per_step.get(oxide))

  // What's left weighs as much as the liquid did, less the crystals.
  prove left.values.sum() == @liquid.values.sum() - steps * per_step.values.sum()
  if Oxide.all.any(oxide => left.get(oxide) < 0) or left.total() < last_gram { return none }
  fit.distance(Composition(left), @rock)
}

// The distance is to the very liquid that crystallizing leaves.
pub proof fn measures_the_end(goal: Goal, layer: Layer, stage: Stage) {
  require goal.liquid == layer.before and stage.steps == layer.steps
  require every oxide: Oxide { stage.mix.content(oxide) == layer.mix.content(oxide) }
  claim if goal.distance(stage) returns some(distance) {
    distance == fit.squared_misses(Composition(layer.liquid_after(layer.steps)), goal.rock)
  }
}

// A stage that runs in full, and how far from the rock it ends.
pub data Shot { stage: Stage, distance: Int }

pub spec fn Goal.has_shot(self, shot: Shot) -> Bool { @distance(shot.stage) == shot.distance }

// The stage is no closer than the shot, or else doesn't run in full.
pub spec fn Goal.is_no_closer(self, stage: Stage, shot: Shot) -> Bool {
  if @distance(stage) is some(distance) { distance >= shot.distance }
}

pub fn Goal.shot(self, stage: Stage) -> Shot? { Shot { stage, distance: try @distance(stage) } }

// Of amounts that are equally close, this takes the least.
pub fn Goal.best_amount(self, mix: Mix) -> Shot {
  claim @has_shot(result) and result.stage.mix == mix
  claim every steps: Steps { @is_no_closer(Stage { mix, steps }, result) }

  per_step = Amounts.by(oxide => mix.content(oxide))
  var best = @shot(Stage { mix, steps: 0 }) else panic("a stage of no crystals always runs")
  for steps in 1..=max_steps {
    invariant @has_shot(best) and best.stage.mix == mix
    invariant every less: Steps {
      less >= steps or @is_no_closer(Stage { mix, steps: less }, best)
    }

    if @distance_after(steps, per_step) is some(distance) and distance < best.distance {
      best.stage.steps = steps
      best.distance = distance
    }
  }

  best
}

// No move of 0.1 g, or of 0.1% between two free minerals, that runs in full is closer.
pub spec fn Goal.is_settled(self, shot: Shot) -> Bool {
  stage = shot.stage
  (every steps: Steps {
    if steps - stage.steps is -1 | 1 { @is_no_closer(Stage { ..stage, steps }, shot) }
  })
    and every from in 0..stage.mix.parts.size {
      every to in 0..stage.mix.parts.size { @is_shift_no_closer(stage, from, to, shot) }
    }
}

spec fn Goal.is_shift_no_closer(self, stage: Stage, from: Int, to: Int, shot: Shot) -> Bool {
  if stage.mix.shifted(from, to) is some(mix) { @is_no_closer(Stage { ..stage, mix }, shot) }
}

// Makes the best of those moves, for as long as one is closer.
pub fn Goal.settle(self, first: Shot) -> Shot {
  proved require @has_shot(first)
  claim @has_shot(result) and @is_settled(result)
  claim result.stage.mix.keeps_holds_of(first.stage.mix)
  claim result == first or result.distance < first.distance

  var shot = first
  loop {
    // Every move is strictly closer, so a stage that's settled already is left just as it is.
    invariant shot == first or shot.distance < first.distance

    next = @best_move(shot)
    if next.distance == shot.distance { return shot }
    shot = next
  }
}

// Returns the same shot if no move is closer.
fn Goal.best_move(self, shot: Shot) -> Shot {
  proved require @has_shot(shot)
  claim @has_shot(result) and result.stage.mix.keeps_holds_of(shot.stage.mix)
  claim result.distance <= shot.distance
  claim if result.distance == shot.distance { @is_settled(shot) }

  stage = shot.stage
  var best = shot
  for change in [-1, 1] {
    if Steps.of(stage.steps + change) is some(steps) {
      best = @closer(best, Stage { ..stage, steps })
    }
  }

  spec after_amounts = best.distance
  for from in 0..stage.mix.parts.size {
    invariant best.distance <= after_amounts
    invariant every done in 0..from {
      every to in 0..stage.mix.parts.size { @is_shift_no_closer(stage, done, to, best) }
    }

    spec before_row = best.distance
    for to in 0..stage.mix.parts.size {
      invariant best.distance <= before_row
      invariant every done in 0..to { @is_shift_no_closer(stage, from, done, best) }

      if stage.mix.shifted(from, to) is some(mix) { best = @closer(best, Stage { ..stage, mix }) }
    }
  }

  best
}

pub fn Goal.closer(self, take best: Shot, stage: Stage) -> Shot {
  if @distance(stage) is some(distance) and distance < best.distance {
    Shot { stage, distance }
  } else {
    best
  }
}
