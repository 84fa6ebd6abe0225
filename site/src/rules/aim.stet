// Aims a stage at a rock: it proposes the amount and shares that end that stage nearest to it.
import ./composition { Composition }
import ./fit { Pairing, Sample, is_a_tenth_closer, one_tolerance }
import ./goal { Goal, Shot }
import ./melt { Run, Stage, Steps, parent_steps }
import ./minerals { Mineral }
import ./mix { Mix }
import ./model { Model }
import ./oxides { oxide_count }
import ./rock { Rock }
import ./search
import ./series { Outcome }

// The finished rocks besides the parent, ticked or not.
pub fn targets(rocks: [Rock], parent: Str) -> List<Sample> {
  claim every sample: Sample {
    result.has(sample) == any rock in rocks {
      rock.sample() == sample and not series.is_same_name(rock.name, parent)
    }
  }

  rocks.filter_map(rock => if series.is_same_name(rock.name, parent) {
    none
  } else {
    rock.sample()
  })
}

// Why a stage can't be aimed.
pub type Obstacle = no_parent | no_rock | stopped(stage: Int)

pub fn obstacle(run: read Run?, rocks: [Sample], at: Int) -> Obstacle? {
  claim (result is none) == (run is some(ran) and at < ran.layers.size and not rocks.is_empty())

  layers = run?.layers.size else return :no_parent
  if rocks.is_empty() { return :no_rock }
  if at >= layers { :stopped(layers - 1) } else { none }
}

// Only a proposal that's `worth_trying` is offered.
pub type Verdict = worth_trying | nothing_closer | leads_away

// A mineral that the stage lacks, and the mean squared miss that it would allow.
pub data Suggestion { key mineral: Mineral, misfit: Size }

const max_suggestions = 3

// `model` has the proposed stage in it, with the `added` minerals, and `outcome` is what that makes
// of the rocks. The rock is paired with the liquid at the stage's end, `now` and as `proposed`.
pub data Proposal {
  at: Size,
  rock: Sample,
  added: List<Mineral>,
  verdict: Verdict,
  model: Model,
  outcome: Outcome,
  now: Pairing,
  proposed: Pairing,
  suggestions: List<Suggestion>,
}

pub fn Proposal.stage(self) -> read Stage { @model.stages[@at] }

// The stage's crystals, as a percent of the liquid that it starts with.
pub fn Proposal.percent_of_liquid(self) -> F64 {
  100.0 * F64(@stage().steps) / F64(parent_steps - melt.steps_in(@outcome.run.layers[..@at]))
}

// Returns none if there's no parent, or an earlier stage has stopped.
pub fn propose(
  rocks: [Rock],
  model: Model,
  at: Size,
  rock: Sample,
  added: [Mineral] = [],
) -> Proposal? {
  before = try series.outcome(rocks, model)
  layer = try before.run.layers.get(at)
  goal = Goal { liquid: layer.before, rock: rock.composition }
  ran = Stage { mix: joined(layer.mix, added), steps: layer.steps }
  best = closest(goal, ran)
  var changed = model
  changed.stages[at] = best.stage
  outcome = series.outcome(rocks, changed) else panic("the parent is the same")
  Proposal {
    at,
    rock,
    added,
    verdict: verdict_on(best.stage, model.stages[at]),
    now: at_end_of(before.run, at, rock),
    proposed: at_end_of(outcome.run, at, rock),
    suggestions: suggest(goal, ran, best.distance / oxide_count),
    model: changed,
    outcome,
  }
}

// `ran` is the stage as far as it really goes, and it's kept unless something is closer.
fn closest(goal: Goal, ran: Stage) -> Shot {
  now = goal.shot(ran) else panic("that much of the stage has run")
  found = search.best_shot(goal, ran.mix)
  if found.distance < now.distance { found } else { goal.settle(now) }
}

fn joined(take mix: Mix, minerals: [Mineral]) -> Mix {
  for mineral in minerals { mix.add(mineral) }
  mix
}

// `misfit` is the least that the stage's own minerals leave.
fn suggest(goal: Goal, ran: Stage, misfit: Size) -> List<Suggestion> {
  if misfit <= one_tolerance * one_tolerance { return [] }
  var helpful = List<Suggestion>()
  for mineral in Mineral.all {
    if ran.mix.position_of(mineral) is not none { continue }
    allowed =
      closest(goal, Stage { ..ran, mix: joined(copy ran.mix, [mineral]) }).distance / oxide_count
    if is_a_tenth_closer(misfit, allowed) { helpful.push(Suggestion { mineral, misfit: allowed }) }
  }

  helpful.sort_by(suggestion => suggestion.misfit)
  helpful.truncate(max_suggestions)
  helpful
}

fn verdict_on(best: Stage, asked: Stage) -> Verdict {
  if best == asked {
    :nothing_closer
  } else if best.steps == 0 {
    :leads_away
  } else {
    :worth_trying
  }
}

fn at_end_of(run: Run, at: Int, rock: Sample) -> Pairing {
  layer = run.layers[at]
  Pairing {
    name: rock.name,
    rock: rock.composition,
    liquid: Composition(layer.liquid_after(layer.steps)),
    steps: melt.steps_in(run.layers[..at + 1]),
  }
}
