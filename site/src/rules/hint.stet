// Looks for the one small change to a model that helps its fit most.
import ./fit { Score }
import ./melt { Stage }
import ./minerals { Mineral }
import ./mix { Mix }
import ./model { Model, Slider }
import ./rock { Rock }
import ./series

// A slide may be of a mineral that its stage doesn't have yet.
pub type Nudge = slide(slider: Slider, change: Int) | new_stage(Mineral)

// `model` is the one with the nudge made, and `score` is what that scores.
pub data Hint { nudge: Nudge, model: Model, score: Score }

// These are in tenths, of a gram or of a percent.
const slides = [100, -100, 30, -30, 5, -5]
const first_shares = [100, 15]
const new_stage_steps = 50

// Returns none if no nudge gains as much as a tenth of a point.
pub fn best_hint(rocks: [Rock], model: Model) -> Hint? {
  claim if result is some(hint) { score_of(rocks, model) is some(now) and hint.score > now }
  claim if result is some(hint) { score_of(rocks, hint.model) == hint.score }

  now = try score_of(rocks, model)
  best =
    try nudges(model).filter_map(nudge => try_out(rocks, model, nudge)).max_by(hint => hint.score)
  if best.score > now { best } else { none }
}

fn score_of(rocks: [Rock], model: Model) -> Score? { series.outcome(rocks, model)?.fit?.score() }

fn try_out(rocks: [Rock], model: Model, nudge: Nudge) -> Hint? {
  var nudged = model
  match nudge {
    :slide(:amount(stage), change) =>
      nudged.slide(:amount(stage), model.stages[stage].steps + change)
    :slide(:share(stage, mineral), change) => {
      nudged.stages[stage].mix.add(mineral)
      nudged.slide(:share(stage, mineral), model.stages[stage].mix.share_of(mineral) + change)
    }
    :new_stage(mineral) =>
      nudged.stages.push(Stage { mix: Mix.only(mineral), steps: new_stage_steps })
  }

  Hint { nudge, score: try score_of(rocks, nudged), model: nudged }
}

// A share that's held is left alone.
fn nudges(model: Model) -> List<Nudge> {
  var found = List<Nudge>()
  for at, stage in model.stages {
    for change in slides { found.push(:slide(:amount(at), change)) }
    for part in stage.mix.parts.filter(part => not part.is_held) {
      for change in slides { found.push(:slide(:share(at, part.mineral), change)) }
    }

    for mineral in Mineral.all.filter(mineral => stage.mix.position_of(mineral) is none) {
      for change in first_shares { found.push(:slide(:share(at, mineral), change)) }
    }
  }

  if model.has_room() {
    for mineral in Mineral.all { found.push(:new_stage(mineral)) }
  }

  found
}
