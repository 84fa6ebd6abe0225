// Aims a stage at a rock: it proposes the amount and shares that end that stage nearest to it.
import ./composition { Composition }
import ./fit { Pairing, Sample, is_a_tenth_closer, one_tolerance }
import ./goal { Goal, Shot, measures_the_end }
import ./melt { Run, Stage, Steps, parent_steps }
import ./minerals { Mineral }
import ./mix { Mix }
import ./model { Model }
import ./outcome { Outcome, outcome_of, starts_alike }
import ./oxides { Oxide, oxide_count }
import ./rock { Rock, is_same_name }
import ./search

// The finished rocks besides the parent, ticked or not.
pub fn targets(rocks: [Rock], parent: Str) -> List<Sample> {
  claim every sample: Sample {
    result.has(sample) == any rock in rocks {
      rock.sample() == sample and not is_same_name(rock.name, parent)
    }
  }

  rocks.filter_map(rock => if is_same_name(rock.name, parent) { none } else { rock.sample() })
}

// Why a stage can't be aimed.
pub type Obstacle = no_parent | no_rock | stopped(stage: Int)

pub fn obstacle(run: read Run?, rocks: [Sample], at: Int) -> Obstacle? {
  claim (result is none) == (run is some(ran) and at < ran.layers.size and not rocks.is_empty())

  layers = run?.layers.size else return :no_parent
  if rocks.is_empty() { return :no_rock }
  if at >= layers { :stopped(layers - 1) } else { none }
}

// Only a proposal that's `worth_trying` is offered.
pub type Finding = worth_trying | nothing_closer | leads_away

// A mineral that the stage lacks, and the mean squared miss that it would allow.
pub data Suggestion { key mineral: Mineral, misfit: Size }

const max_suggestions = 3

// `model` has the proposed stage in it, with the `added` minerals, and `outcome` is what that makes
// of the rocks. The rock is paired with the liquid at the stage's end, `now` and as `proposed`.
pub data Proposal {
  at: Size,
  rock: Sample,
  added: List<Mineral>,
  finding: Finding,
  model: Model,
  outcome: Outcome,
  now: Pairing,
  proposed: Pairing,
  suggestions: List<Suggestion>,
}

pub fn Proposal.stage(self) -> read Stage { @model.stages[@at] }

// The stage's crystals, as a percent of the liquid that it starts with.
pub fn Proposal.percent_of_liquid(self) -> F64 {
  100.0 * F64(@stage().steps) / F64(parent_steps - melt.steps_in(@outcome.run.layers[..@at]))
}

// Returns none if there's no parent, or an earlier stage has stopped.
pub fn propose(
  rocks: [Rock],
  model: Model,
  at: Size,
  rock: Sample,
  added: [Mineral] = [],
) -> Proposal? {
  claim (result is not none) == (at < (outcome_of(rocks, model)?.run.layers.size else 0))

  // Only that stage changes. It keeps its minerals, its locks and its held shares.
  claim if result is some(found) {
    found.at == at
      and found.model.parent == model.parent
      and found.model.stages == model.stages.with_item_at(at, found.stage())
      and found.stage().mix.keeps_holds_of(model.stages[at].mix.joined_by(added))
  }

  // The figures are those of the model that would be tried, where the stage runs in full.
  claim if result is some(found) {
    outcome_of(rocks, found.model) == found.outcome
      and found.outcome.run.layers.get(at)?.steps == found.stage().steps
      and found.proposed == at_end_of(found.outcome.run, at, rock)
  }

  // The stage never ends further from the rock than it did.
  claim if result is some(found) and outcome_of(rocks, model) is some(shown) {
    found.now == at_end_of(shown.run, at, rock)
      and fit.squared_misses(found.proposed.liquid, rock.composition)
        <= fit.squared_misses(found.now.liquid, rock.composition)
  }

  // No small move is closer, from the liquid that the earlier stages leave.
  claim if result is some(found) {
    Goal { liquid: found.outcome.run.layers[at].before, rock: rock.composition }.is_settled(Shot {
      stage: found.stage(),
      distance: fit.squared_misses(found.proposed.liquid, rock.composition),
    })
  }

  before = try outcome_of(rocks, model)
  layer = try before.run.layers.get(at)
  goal = Goal { liquid: layer.before, rock: rock.composition }
  ran = Stage { mix: layer.mix.joined_by(added), steps: layer.steps }
  best = closest(goal, ran)
  var changed = model
  changed.stages[at] = best.stage
  outcome = outcome_of(rocks, changed) else panic("the parent is the same")
  (now, proposed) = (at_end_of(before.run, at, rock), at_end_of(outcome.run, at, rock))

  // The search has measured the same two ends that crystallizing gives.
  proof starts_alike(rocks, model, changed, at)
  spec tried = outcome.run.layers[at]
  prove tried.before == layer.before and Stage { mix: tried.mix, steps: tried.steps } == best.stage
  prove proposed.liquid == Composition(tried.liquid_after(tried.steps))
  proof measures_the_end(goal, tried, best.stage)
  prove best.distance == fit.squared_misses(proposed.liquid, rock.composition)
  proof measures_the_end(goal, layer, ran)
  Proposal {
    at,
    rock,
    added,
    finding: finding_on(best.stage, model.stages[at]),
    now,
    proposed,
    suggestions: suggest(goal, ran, best.distance / oxide_count),
    model: changed,
    outcome,
  }
}

// `ran` is the stage as far as it really goes, and it's kept unless something is closer.
fn closest(goal: Goal, ran: Stage) -> Shot {
  claim goal.has_shot(result) and goal.is_settled(result)
  claim result.stage.mix.keeps_holds_of(ran.mix)
  claim goal.distance(ran) is some(distance) and (result.stage == ran or result.distance < distance)
  claim if ran.mix.is_fixed() {
    every steps: Steps { goal.is_no_closer(Stage { ..ran, steps }, result) }
  }

  now = goal.shot(ran) else panic("that much of the stage has run")
  found = search.best_shot(goal, ran.mix)
  if found.distance < now.distance { found } else { goal.settle(now) }
}

// `misfit` is the least that the stage's own minerals leave.
fn suggest(goal: Goal, ran: Stage, misfit: Size) -> List<Suggestion> {
  claim result.size <= 3 and (misfit > 1_000_000 or result.is_empty())
  claim every each in result {
    would_help(each.mineral, goal, ran, misfit)
      and each.misfit == misfit_with(each.mineral, goal, ran)
  }

  claim every at in 1..result.size { result[at - 1].misfit <= result[at].misfit }

  // A mineral that would help is left out only for three that are no worse.
  claim every mineral: Mineral {
    if misfit > 1_000_000 and would_help(mineral, goal, ran, misfit) {
      result.any(each => each.mineral == mineral)
        or (result.size == 3 and result[2].misfit <= misfit_with(mineral, goal, ran))
    }
  }

  if misfit <= one_tolerance * one_tolerance { return [] }
  var helpful = List<Suggestion>()
  for at, mineral in Mineral.all {
    invariant every done in Mineral.all[..at] {
      not would_help(done, goal, ran, misfit) or helpful.any(each => each.mineral == done)
    }

    if ran.mix.position_of(mineral) is not none { continue }
    allowed = misfit_with(mineral, goal, ran)
    if is_a_tenth_closer(misfit, allowed) { helpful.push(Suggestion { mineral, misfit: allowed }) }
  }

  helpful.sort_by(suggestion => suggestion.misfit)
  helpful.truncate(max_suggestions)
  helpful
}

spec fn would_help(mineral: Mineral, goal: Goal, ran: Stage, misfit: Size) -> Bool {
  ran.mix.parts.all(part => part.mineral != mineral)
    and is_a_tenth_closer(misfit, misfit_with(mineral, goal, ran))
}

fn misfit_with(mineral: Mineral, goal: Goal, ran: Stage) -> Size {
  closest(goal, Stage { ..ran, mix: ran.mix.joined_by([mineral]) }).distance / oxide_count
}

fn finding_on(best: Stage, asked: Stage) -> Finding {
  if best == asked {
    :nothing_closer
  } else if best.steps == 0 {
    :leads_away
  } else {
    :worth_trying
  }
}

fn at_end_of(run: Run, at: Int, rock: Sample) -> Pairing {
  claim result.rock == rock.composition
  claim result.liquid.has_proportions_of(run.layers[at].liquid_after(run.layers[at].steps))

  layer = run.layers[at]
  Pairing {
    name: rock.name,
    rock: rock.composition,
    liquid: Composition(layer.liquid_after(layer.steps)),
    steps: melt.steps_in(run.layers[..at + 1]),
  }
}
