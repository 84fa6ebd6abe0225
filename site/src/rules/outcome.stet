// What a model makes of the rocks: the path that its liquid takes, and how well that fits them.
import ./composition { Composition }
import ./fit { Fit, Sample }
import ./melt { Run }
import ./model { Model }
import ./rock { Rock, is_same_name }

// There's no fit if the parent is the only rock that counts.
pub data Outcome { run: Run, path: List<Composition>, fit: Fit? }

// Returns none if the model's parent isn't among the rocks, or its analysis has a flaw.
pub fn outcome_of(rocks: [Rock], model: Model) -> Outcome? {
  claim (result is none) == every rock in rocks { not is_parent_in(model, rock) }

  // The run is of the chosen parent and all of its stages, so what's proved of `crystallize` holds
  // for what the page shows.
  claim if result is some(found) {
    any rock in rocks {
      is_parent_in(model, rock) and found.run == melt.crystallize(rock.analysis(), model.stages)
    }
  }

  // No gram that the student asked for goes missing from the path without a reason.
  claim if result is some(found) and found.run.stop is none {
    found.path.size == 1 + model.stages.sum(stage => Int(stage.steps))
  }

  claim if result is some(found) {
    found.path.size == found.run.path().size
      and every steps, liquid in found.run.path() { found.path[steps].has_proportions_of(liquid) }
  }

  claim if result is some(found) {
    found.fit == fit.fit(scored_samples(rocks, model.parent), found.path)
  }

  parent =
    try rocks.first_where(rock => is_same_name(rock.name, model.parent) and rock.flaw() is none)
  run = melt.crystallize(parent.analysis(), model.stages)

  // With no stop, the layers are just what the stages asked for.
  prove if run.stop is none {
    melt.steps_in(run.layers) == model.stages.sum(stage => Int(stage.steps))
  }

  path = run.path().map(liquid => Composition(liquid))
  Outcome { run, path, fit: fit.fit(scored_samples(rocks, model.parent), path) }
}

spec fn is_parent_in(model: Model, rock: Rock) -> Bool {
  is_same_name(rock.name, model.parent) and rock.is_finished()
}

// The part of the path that a layer drew, with the liquids at both of its ends.
pub fn Outcome.leg(self, layer: Int) -> [Composition] {
  spec start = melt.steps_in(@run.layers[..layer])
  claim result == @path[start..start + @run.layers[layer].steps + 1]

  @path[melt.steps_in(@run.layers[..layer])..melt.steps_in(@run.layers[..layer + 1]) + 1]
}

// The parent isn't scored, since every path starts on it.
fn scored_samples(rocks: [Rock], parent: Str) -> List<Sample> {
  spec scored = rocks.filter(
    rock => rock.is_counted and rock.is_finished() and not is_same_name(rock.name, parent)
  )
  claim result.size == scored.size
  claim every at, rock in scored { rock.sample() == result[at] }

  var samples = List<Sample>()
  for rock in rocks {
    if rock.is_counted and not is_same_name(rock.name, parent) and rock.sample() is some(sample) {
      samples.push(sample)
    }
  }

  samples
}

// The rock with the most magnesium has usually lost the fewest crystals.
pub fn likeliest_parent(rocks: [Rock]) -> Text? {
  scored_samples(rocks, "").max_by(sample => sample.composition.get(:mgo))?.name
}

// Changing one stage changes nothing before it.
pub proof fn starts_alike(rocks: [Rock], model: Model, changed: Model, at: Size) {
  require changed.parent == model.parent and changed.stages.size == model.stages.size
  require every earlier in 0..at { model.stages.get(earlier) == changed.stages.get(earlier) }
  claim if outcome_of(rocks, model) returns some(first) and at < first.run.layers.size {
    if outcome_of(rocks, changed) returns some(second) {
      second.run.layers.get(at)?.before == first.run.layers[at].before
    }
  }

  if rocks.first_where(rock => is_same_name(rock.name, model.parent) and rock.flaw() is none)
      is some(parent) {
    if at < melt.crystallize(parent.analysis(), model.stages).layers.size {
      melt.starts_alike(parent.analysis(), model.stages, changed.stages, at)
    }
  }
}

// If the model had a path and a score, it still has the same ones.
pub spec fn keeps_outcome(before: [Rock], after: [Rock], model: Model) -> Bool {
  if outcome_of(before, model) returns some(shown) {
    if outcome_of(after, model) returns now { now == shown }
  }
}

pub proof fn unticked_rocks_change_no_outcome(rocks: [Rock], more: [Rock], model: Model) {
  require more.size >= rocks.size and more[..rocks.size] == rocks
  require every added in more[rocks.size..] { not added.is_counted }
  claim keeps_outcome(rocks, more, model)

  prove more == rocks + more[rocks.size..]

  filter_join(
    rocks,
    more[rocks.size..],
    rock => rock.is_counted and rock.is_finished() and not is_same_name(rock.name, model.parent),
  )

  // None of the added rocks is scored.
  filter_none(
    more[rocks.size..],
    rock => rock.is_counted and rock.is_finished() and not is_same_name(rock.name, model.parent),
  )
  prove if scored_samples(rocks, model.parent) returns first {
    if scored_samples(more, model.parent) returns second { first == second }
  }

  prove if outcome_of(rocks, model) returns some(shown) {
    if outcome_of(more, model) returns after { after?.run == shown.run }
  }

  prove if outcome_of(rocks, model) returns some(shown) {
    if outcome_of(more, model) returns after { after?.path == shown.path }
  }
}
