// Fractional crystallization. A hundred grams of the parent cool, and at each stage some of that
// crystallizes and sinks out of the liquid.
import json { Json }
import ./apportion { apportion, is_fair }
import ./minerals { whole_recipe }
import ./mix { Mix, whole_share }
import ./oxides { Amounts, Oxide }

// Crystals form in steps of a tenth of a gram, and the parent weighs this many of those.
pub const parent_steps = 1000

// The last gram always stays liquid, so that there's a liquid to compare with the rocks.
pub const max_steps = 990

// Masses are in a unit so small that no step has to round.
pub const step_mass = whole_share * whole_recipe
pub const parent_mass = parent_steps * step_mass

pub type Steps = Int where 0 <= it <= max_steps

// What a student asks for: this many steps of crystals, with these minerals in them.
pub data Stage { mix: Mix, steps: Steps }

pub Stage is Json

// All of the stage can come out of this liquid, with no oxide below zero, and a gram to spare.
pub spec fn Stage.fits_in(self, liquid: Amounts) -> Bool {
  (every oxide: Oxide { @steps * @mix.content(oxide) <= liquid.get(oxide) })
    and liquid.values.sum() - @steps * step_mass >= parent_mass / 100
}

// The crystals that a stage really made, and the mass of each oxide in the liquid before it.
pub type Layer { pub readonly mix: Mix, pub readonly steps: Steps, pub readonly before: Amounts }
  claim every oxide: Oxide { @before.get(oxide) >= @steps * @mix.content(oxide) }

pub fn Layer.mass_of(self, oxide: Oxide) -> Int { @steps * @mix.content(oxide) }

// The liquid partway through the layer.
pub fn Layer.liquid_after(self, steps: Int) -> Amounts {
  require 0 <= steps <= @steps
  claim every oxide: Oxide {
    result.get(oxide) >= 0 and result.get(oxide) + steps * @mix.content(oxide) == @before.get(oxide)
  }

  claim result.values.sum() == @before.values.sum() - steps * step_mass

  proof mix.oxides_make_up_the_mix(@mix)
  proof sum_scaled(
    Oxide.all,
    steps,
    oxide => @mix.content(oxide),
    oxide => steps * @mix.content(oxide),
  )
  Amounts.by(oxide => @before.get(oxide) - steps * @mix.content(oxide))
}

// Why the last layer is thinner than its stage asked for.
pub type Stop = runs_out(Oxide) | nearly_solid

// How the cooling went. There's a layer for each stage, up to the one that had to stop.
pub type Run {
  pub readonly parent: Amounts,
  pub readonly layers: List<Layer>,
  pub readonly liquid: Amounts,
  pub readonly stop: Stop?,
}
  // For every oxide, the crystals and the liquid add up to the parent, at the end and before each
  // layer.
  claim every oxide: Oxide {
    @liquid.get(oxide) + mass_in(@layers, oxide) == @parent.get(oxide)
  }
  claim every at, layer in @layers {
    every oxide: Oxide {
      layer.before.get(oxide) + mass_in(@layers[..at], oxide) == @parent.get(oxide)
    }
  }
  // No oxide goes below zero.
  claim every oxide: Oxide { @liquid.get(oxide) >= 0 }
  claim steps_in(@layers) <= max_steps
  // The page gives the liquid's weight as a hundred grams, less the crystals.
  claim @parent.values.sum() == parent_mass
  claim @liquid.values.sum() == parent_mass - steps_in(@layers) * step_mass
  claim every at, layer in @layers {
    layer.before.values.sum() == parent_mass - steps_in(@layers[..at]) * step_mass
  }

pub spec fn mass_in(layers: [Layer], oxide: Oxide) -> Int {
  layers.sum(layer => layer.steps * layer.mix.content(oxide))
}

pub fn steps_in(layers: [Layer]) -> Int { layers.sum(layer => Int(layer.steps)) }

// Cools a hundred grams of a liquid that has the proportions of `analysis`.
pub fn crystallize(analysis: Amounts, stages: [Stage]) -> Run {
  // Every finished rock's analysis is like this, in hundredths of a percent.
  proved require (every oxide: Oxide { analysis.get(oxide) >= 0 })
    and 0 < analysis.values.sum() <= 10_300
  claim never panics
  claim every oxide: Oxide {
    is_fair(result.parent.get(oxide), parent_mass, analysis.get(oxide), analysis.total())
  }

  claim result.layers.size <= stages.size
  claim every at, layer in result.layers {
    layer.mix == stages[at].mix and layer.steps <= stages[at].steps
  }

  // Every stage runs in full, unless a reason is given, and then just the last layer is cut short.
  claim if result.stop is none { result.layers.size == stages.size }
  claim every at, layer in result.layers {
    (layer.steps < stages[at].steps) == (result.stop is not none and at == result.layers.size - 1)
  }

  claim is_reason_true(result)
  claim result.parent == Run.start(analysis).parent
  claim every at, layer in result.layers {
    (layer.steps == stages[at].steps) == stages[at].fits_in(layer.before)
  }

  var run = Run.start(analysis)
  spec parent = run.parent
  for at, stage in stages {
    invariant run.layers.size == at and run.stop is none and run.parent == parent

    // Every stage so far has run in full.
    invariant every done, layer in run.layers {
      layer.mix == stages[done].mix and layer.steps == stages[done].steps
    }

    run.settle(stage)
    if run.stop is not none { break }
  }

  run
}

// A stage's liquid depends only on the stages before it.
pub proof fn starts_alike(analysis: Amounts, first: [Stage], second: [Stage], at: Size) {
  require (every oxide: Oxide { analysis.get(oxide) >= 0 }) and 0 < analysis.values.sum() <= 10_300
  require at < first.size and at < second.size
  require every earlier in 0..at { first[earlier] == second[earlier] }
  require at < crystallize(analysis, first).layers.size
  claim at < crystallize(analysis, second).layers.size
  claim crystallize(analysis, second).layers[at].before
    == crystallize(analysis, first).layers[at].before

  if at > 0 { starts_alike(analysis, first, second, at - 1) }
}

// One more step of the last layer would take more of the named oxide than the liquid has, or would
// start on the last gram.
spec fn is_reason_true(run: Run) -> Bool {
  match run.stop {
    none => true
    some(:nearly_solid) => steps_in(run.layers) == max_steps
    some(:runs_out(oxide)) =>
      run.layers.last() is some(layer) and run.liquid.get(oxide) < layer.mix.content(oxide)
  }
}

fn Run.start(analysis: Amounts) -> Run {
  masses = apportion(parent_mass, analysis.values)
  parent = Amounts.by(oxide => masses[Int(oxide)])
  Run { parent, layers: [], liquid: parent, stop: none }
}

fn Run.settle(edit self, stage: Stage) {
  (steps, stop) = steps_possible(@liquid, stage, max_steps - steps_in(@layers))
  layer = Layer { mix: stage.mix, steps, before: @liquid }
  @liquid = layer.liquid_after(steps)
  @layers.push(layer)
  @stop = stop
}

// How much of a stage can crystallize, and the reason if that isn't all of it.
fn steps_possible(liquid: Amounts, stage: Stage, steps_left: Int) -> (Int, Stop?) {
  proved require steps_left >= 0 and every oxide: Oxide { liquid.get(oxide) >= 0 }
  claim 0 <= result.0 <= min(stage.steps, steps_left)
  claim every oxide: Oxide { result.0 * stage.mix.content(oxide) <= liquid.get(oxide) }
  claim (result.1 is none) == (result.0 == stage.steps)
  claim if result.1 is some(:nearly_solid) { result.0 == steps_left }
  claim if result.1 is some(:runs_out(oxide)) {
    (result.0 + 1) * stage.mix.content(oxide) > liquid.get(oxide)
  }

  var steps = min(stage.steps, steps_left)
  var stop: Stop? = if steps < stage.steps { :nearly_solid } else { none }
  for oxide in Oxide.all {
    per_step = stage.mix.content(oxide)
    if steps * per_step > liquid.get(oxide) {
      steps = liquid.get(oxide) / per_step
      stop = :runs_out(oxide)
    }
  }

  (steps, stop)
}

// The liquid at the start and after every step, so a position in this list is a number of steps.
pub fn Run.path(self) -> List<Amounts> {
  claim result.size == steps_in(@layers) + 1
  claim is_path(result, @parent, @layers)
  claim every oxide: Oxide { result[result.size - 1].get(oxide) == @liquid.get(oxide) }

  // Each step takes a tenth of a gram, and the last gram is never taken.
  claim every steps, liquid in result {
    liquid.values.sum() == parent_mass - steps * step_mass
      and liquid.values.sum() >= parent_mass / 100
  }

  var path: List<Amounts> = [@parent]
  for at, layer in @layers {
    invariant path.size == steps_in(@layers[..at]) + 1 and is_path(path, @parent, @layers[..at])

    for steps in 1..=layer.steps {
      invariant path.size == steps_in(@layers[..at]) + steps
        and is_path(path, @parent, @layers[..at + 1])

      path.push(layer.liquid_after(steps))
    }
  }

  path
}

// All along the path, no oxide is below zero, and the liquid and the crystals so far add up to the
// parent.
spec fn is_path(path: [Amounts], parent: Amounts, layers: [Layer]) -> Bool {
  every steps, liquid in path {
    every oxide: Oxide {
      liquid.get(oxide) >= 0
        and liquid.get(oxide) + mass_in_first(steps, layers, oxide) == parent.get(oxide)
    }
  }
}

// How much of an oxide is in the first `steps` of crystals.
spec fn mass_in_first(steps: Int, layers: [Layer], oxide: Oxide) -> Int {
  claim if steps == steps_in(layers) { result == mass_in(layers, oxide) }

  last = layers.last() else return 0
  earlier = layers[..layers.size - 1]
  if steps <= steps_in(earlier) { return mass_in_first(steps, earlier, oxide) }
  mass_in(earlier, oxide) + (steps - steps_in(earlier)) * last.mix.content(oxide)
}
