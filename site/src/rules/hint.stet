// Looks for the one small change to a model that helps its fit most.
import ./fit { Score, is_a_tenth_closer, score_for }
import ./melt { Stage }
import ./minerals { Mineral }
import ./mix { Mix }
import ./model { Model, Slider, traded }
import ./outcome { outcome_of }
import ./rock { Rock }

// A slide may be of a mineral that its stage doesn't have yet.
pub type Nudge = slide(slider: Slider, change: Int) | new_stage(Mineral)

// `model` is the one with the nudge made, and `misfit` is its mean squared miss.
pub data Hint { nudge: Nudge, model: Model, misfit: Size }

pub fn Hint.score(self) -> Score { score_for(@misfit) }

// These are in tenths, of a gram or of a percent.
const slides = [100, -100, 30, -30, 5, -5]
const first_shares = [100, 15]
const new_stage_steps = 50

// This is what the page means by a nudge. A slider moves by 0.5, 3 or 10 unless it's held, a
// mineral joins a stage with 1.5% or 10%, or there's a new last stage of one mineral.
spec fn is_nudge(nudge: Nudge, model: Model) -> Bool {
  match nudge {
    :slide(:amount(at), change) => 0 <= at < model.stages.size and is_small(change)
    :slide(:share(at, mineral), change) =>
      model.stages.get(at) is some(stage) and may_move(stage.mix, mineral, change)
    :new_stage(_) => model.stages.size < 6
  }
}

spec fn is_small(change: Int) -> Bool { change is -100 | -30 | -5 | 5 | 30 | 100 }

spec fn may_move(mix: Mix, mineral: Mineral, change: Int) -> Bool {
  if mix.parts.all(part => part.mineral != mineral) { return change is 15 | 100 }
  mix.parts.any(part => part.mineral == mineral and not part.is_held) and is_small(change)
}

// Far from the rocks the score hardly moves, so it's enough to lower m, the typical miss, by 0.1.
fn helps(before: Size, after: Size) -> Bool {
  score_for(after) > score_for(before) or is_a_tenth_closer(before, after)
}

proof fn a_closer_fit_helps_too(before: Size, further: Size, closer: Size) {
  claim if helps(before, further) { further < before }
  claim if helps(before, further) and closer <= further { helps(before, closer) }
}

// Returns none if no nudge helps.
pub fn best_hint(rocks: [Rock], model: Model) -> Hint? {
  claim if result is some(hint) { misfit_of(rocks, hint.model) == hint.misfit }
  claim if result is some(hint) { outcome_of(rocks, hint.model)?.fit?.score() == hint.score() }

  claim if result is some(hint) {
    is_nudge(hint.nudge, model) and hint.model == nudged(model, hint.nudge)
  }

  // A hint always brings the path closer to the rocks, and by enough to see.
  claim if result is some(hint) {
    misfit_of(rocks, model) is some(now)
      and hint.misfit < now
      and (hint.score() > score_for(now) or is_a_tenth_closer(now, hint.misfit))
  }

  // No nudge leaves less m than the hint does. If there's no hint, then none raises the score or
  // lowers m by 0.1.
  claim every nudge: Nudge {
    if is_nudge(nudge, model)
        and misfit_of(rocks, model) is some(now)
        and misfit_of(rocks, nudged(model, nudge)) is some(then) {
      if result is some(hint) {
        hint.misfit <= then
      } else {
        score_for(then) <= score_for(now) and not is_a_tenth_closer(now, then)
      }
    }
  }

  now = try misfit_of(rocks, model)
  candidates = nudges(model)
  var best: Hint? = none
  for at, nudge in candidates {
    invariant every tried in candidates[..at] {
      (misfit_of(rocks, nudged(model, tried)) else now) >= (best?.misfit else now)
    }

    if try_out(rocks, model, nudge) is some(hint) and hint.misfit < (best?.misfit else now) {
      best = hint
    }
  }

  // If any nudge helps, the closest does.
  prove every then: Size {
    if helps(now, then) {
      then < now and (then < (best?.misfit else now) or helps(now, best?.misfit else now))
    }
  } by {
    a_closer_fit_helps_too(now, then, best?.misfit else now)
  }

  if helps(now, best?.misfit else now) { best } else { none }
}

fn misfit_of(rocks: [Rock], model: Model) -> Size? {
  claim result == outcome_of(rocks, model)?.fit?.misfit()

  (try outcome_of(rocks, model)?.fit).misfit()
}

fn try_out(rocks: [Rock], model: Model, nudge: Nudge) -> Hint? {
  claim result?.misfit == misfit_of(rocks, nudged(model, nudge))
  claim if result is some(hint) { hint.nudge == nudge and hint.model == nudged(model, nudge) }

  changed = nudged(model, nudge)
  Hint { nudge, misfit: try misfit_of(rocks, changed), model: changed }
}

fn nudged(model: Model, nudge: Nudge) -> Model {
  claim result.parent == model.parent
  claim match nudge {
    :slide(:amount(at), change) => {
      before = model.stages[at]
      after = Stage { ..before, steps: (before.steps + change).clamp(0, 990) }
      result.stages == model.stages.with_item_at(at, after)
    }
    :slide(:share(at, mineral), change) => {
      before = model.stages[at]
      wanted = (before.mix.share_of(mineral) + change).clamp(0, 1000)
      after = Stage { ..before, mix: traded(before.mix.joined_by([mineral]), mineral, wanted) }
      result.stages == model.stages.with_item_at(at, after)
    }
    :new_stage(mineral) =>
      result.stages == model.stages + [Stage { mix: Mix.only(mineral), steps: 50 }]
  }

  var changed = model
  match nudge {
    :slide(:amount(stage), change) =>
      changed.slide(:amount(stage), model.stages[stage].steps + change)
    :slide(:share(stage, mineral), change) => {
      changed.stages[stage].mix = model.stages[stage].mix.joined_by([mineral])
      changed.slide(:share(stage, mineral), model.stages[stage].mix.share_of(mineral) + change)
    }
    :new_stage(mineral) =>
      changed.stages.push(Stage { mix: Mix.only(mineral), steps: new_stage_steps })
  }

  changed
}

// A share that's held is left alone.
fn nudges(model: Model) -> List<Nudge> {
  claim every nudge: Nudge { result.has(nudge) == is_nudge(nudge, model) }

  var found = List<Nudge>()
  for at, stage in model.stages {
    invariant every nudge: Nudge {
      found.has(nudge)
        == (nudge is :slide(:amount(done) | :share(done, _), _)
          and done < at
          and is_nudge(nudge, model))
    }

    found.append(slides_in(stage.mix, at))
  }

  if model.has_room() {
    found.append(Mineral.all.map(mineral => :new_stage(mineral)))
  }

  found
}

fn slides_in(mix: Mix, at: Int) -> List<Nudge> {
  claim every nudge: Nudge {
    result.has(nudge) == match nudge {
      :slide(:amount(stage), change) => stage == at and is_small(change)
      :slide(:share(stage, mineral), change) => stage == at and may_move(mix, mineral, change)
      :new_stage(_) => false
    }
  }

  // Of nudges that fit the same, the first wins, so the minerals that are there already go first.
  minerals = Mineral.all.sorted_by(mineral => mix.position_of(mineral) else mix.parts.size)
  var found = moves(:amount(at), slides)
  for done, mineral in minerals {
    invariant every nudge: Nudge {
      found.has(nudge) == match nudge {
        :slide(:amount(stage), change) => stage == at and is_small(change)
        :slide(:share(stage, moved), change) =>
          stage == at and minerals[..done].has(moved) and may_move(mix, moved, change)
        :new_stage(_) => false
      }
    }

    found.append(moves(:share(at, mineral), changes_for(mix, mineral)))
  }

  found
}

fn changes_for(mix: Mix, mineral: Mineral) -> List<Int> {
  claim every change: Int { result.has(change) == may_move(mix, mineral, change) }

  at = mix.position_of(mineral) else return first_shares.list()
  if mix.parts[at].is_held { [] } else { slides.list() }
}

fn moves(slider: Slider, changes: [Int]) -> List<Nudge> {
  claim every nudge: Nudge {
    result.has(nudge)
      == (nudge is :slide(moved, change) and moved == slider and changes.has(change))
  }

  changes.map(change => :slide(slider, change))
}
