// A series of lavas from one place, with the model that's being worked on and the teams' saved
// ones.
import json { Json }
import unicode
import ./composition { Composition }
import ./fit { Fit, Sample }
import ./melt { Run }
import ./model { Model }
import ./rock { Name, Rock }

pub data Explanation { team: Name, idea: Name, model: Model }

pub data Series {
  name: Name,
  about: Text = "",
  rocks: List<Rock> = [],
  model: Model = Model.first_try(),
  explanations: List<Explanation> = [],
}

pub Series is Json

// What a model makes of the rocks. There's no fit if the parent is the only rock that counts.
pub data Outcome { run: Run, path: List<Composition>, fit: Fit? }

// Returns none if the model's parent isn't among the rocks, or its analysis has a flaw.
pub fn outcome(rocks: [Rock], model: Model) -> Outcome? {
  parent = try rocks.first_where(rock => rock.name == model.parent and rock.flaw() is none)
  run = melt.crystallize(parent.analysis(), model.stages)
  path = run.path().map(liquid => Composition(liquid))
  Outcome { run, path, fit: fit.fit(targets(rocks, model.parent), path) }
}

// The part of the path that a layer drew, with the liquids at both of its ends.
pub fn Outcome.leg(self, layer: Int) -> [Composition] {
  @path[melt.steps_in(@run.layers[..layer])..melt.steps_in(@run.layers[..layer + 1]) + 1]
}

// The parent isn't scored, since every path starts on it.
fn targets(rocks: [Rock], parent: Str) -> List<Sample> {
  rocks.filter(rock => rock.is_counted and rock.name != parent).filter_map(rock => rock.sample())
}

// The rock with the most magnesium has usually lost the fewest crystals.
pub fn likeliest_parent(rocks: [Rock]) -> Text? {
  targets(rocks, "").max_by(sample => sample.composition.get(:mgo))?.name
}

pub fn is_same_name(first: Str, second: Str) -> Bool {
  unicode.name_key(first) == unicode.name_key(second)
}
