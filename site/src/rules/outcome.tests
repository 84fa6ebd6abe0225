import ../helpers { only, strange_rock }
import ./melt { Stage, Steps }
import ./minerals { Mineral }
import ./oxides { Oxide, oxide_count }
import ./practice

test "a model has no outcome without a usable parent, and no fit without another rock" {
  var place = practice.raven_ridge()
  expect outcome_of(place.rocks[1..], place.model) is none
  expect outcome_of(place.rocks[..1], place.model) is some(alone) and alone.fit is none
  place.rocks[0].cao = none
  expect outcome_of(place.rocks, place.model) is none
}

test "only the ticked, finished rocks are scored, and the parent needn't be first or ticked" {
  var place = practice.raven_ridge()
  place.model.parent = "RR-3"
  place.count_rock("RR-3", false)
  place.count_rock("RR-5", false)
  place.rocks[6].k2o = none
  place.rocks[7].sio2 = 5.63
  found = outcome_of(place.rocks, place.model) else panic("RR-3 is finished")
  expect found.path[0] == place.rocks[2].sample()?.composition
  expect found.fit?.pairings.map(pairing => pairing.name)
    == ["RR-1", "RR-2", "RR-4", "RR-6", "RR-9"]
}

test "any two finished rocks get a score" (
  first: [u8; oxide_count],
  second: [u8; oxide_count],
  mineral: Mineral,
  steps: Steps,
) {
  rocks = [strange_rock("A", first), strange_rock("B", second)]
  model = Model { parent: "A", stages: [only(mineral, steps)] }
  found = outcome_of(rocks, model)?.fit else panic("both rocks are finished")
  expect found.score() == found.pairings[0].score()
  expect first != second or found.score() == 1000
}

// What follows is a slow model of the page's figures, in grams and floating point. It's written
// from README.md, and shares nothing with the code but the minerals' recipes.
const tolerances = [0.50, 0.10, 0.25, 0.25, 0.20, 0.20, 0.10, 0.05, 0.04]

fn as_percents(masses: [F64]) -> List<F64> { masses.map(mass => mass * 100.0 / masses.sum()) }

fn percents_of(rock: Rock) -> List<F64> {
  entered = [
    rock.sio2,
    rock.tio2,
    rock.al2o3,
    rock.feo,
    rock.mgo,
    rock.cao,
    rock.na2o,
    rock.k2o,
    rock.p2o5,
  ]
  as_percents(entered.map(percent => F64(percent?.units else 0)))
}

fn slow_path(parent: Rock, stages: [Stage]) -> List<List<F64>> {
  var grams = percents_of(parent)
  var path: List<List<F64>> = [grams]
  for stage in stages {
    for _ in 0..stage.steps {
      for part in stage.mix.parts {
        for at, oxide in Oxide.all {
          grams[at] -= 0.1 * F64(part.share) / 1000.0 * F64(part.mineral.content(oxide)) / 10_000.0
        }
      }

      if grams.any(mass => mass < 0.0) or grams.sum() < 0.95 { return path }
      path.push(as_percents(grams))
    }
  }

  path
}

fn mean_square(liquid: [F64], rock: [F64]) -> F64 {
  List.filled_by(9, at => (liquid[at] - rock[at]) / tolerances[at]).sum(miss => miss * miss) / 9.0
}

// The page rounds a composition to a thousandth of a percent, and a score down to a tenth.
fn is_score_for(score: Int, square: F64) -> Bool {
  (F64(score) / 10.0 + 0.05 - 100.0 / (1.0 + square / 4.0)).abs() < 0.25
}

type Slide = amount(stage: u8, steps: u8) | share(stage: u8, mineral: Mineral, share: u8)
type Slides = List<Slide> where it.size <= 4

test "the score and the figures beside it match a slow model" (
  slides: Slides,
  parent: u8,
  left_out: u8,
) {
  set_time_limit(120s)
  var ridge = practice.raven_ridge()
  ridge.model.parent = ridge.rocks[parent % 3].name
  ridge.rocks[left_out % 9].is_counted = false
  for slide in slides {
    match slide {
      :amount(stage, steps) => ridge.model.slide(:amount(stage % 3), 2 * Int(steps))
      :share(stage, mineral, share) => {
        ridge.model.stages[stage % 3].mix.add(mineral)
        ridge.model.slide(:share(stage % 3, mineral), share)
      }
    }
  }

  shown = outcome_of(ridge.rocks, ridge.model) else panic("the parent is finished")
  found = shown.fit else panic("there are rocks to match")
  path = slow_path(ridge.rocks[parent % 3], ridge.model.stages)
  scored = ridge.rocks.filter(rock => rock.is_counted and rock.name != ridge.model.parent)
  expect shown.path.size == path.size and found.pairings.size == scored.size

  var squares = 0.0, oxide_squares = [0.0; 9]
  for number, pairing in found.pairings {
    rock = percents_of(scored[number])
    least = path.map(liquid => mean_square(liquid, rock)).min() else panic("there's a parent")
    expect pairing.name == scored[number].name and is_score_for(pairing.score(), least)
    squares += least
    for at, oxide in Oxide.all {
      residual = path[pairing.steps][at] - rock[at]
      expect (pairing.residual(oxide) - residual).abs() < 0.0011
      oxide_squares[at] += residual * residual
    }
  }

  expect is_score_for(found.score(), squares / F64(scored.size))
  for at, oxide in Oxide.all {
    typical = (oxide_squares[at] / F64(scored.size)).sqrt()
    expect (found.typical_miss(oxide) * tolerances[at] - typical).abs() < 0.0011
    expect oxide.tolerance_percent() == tolerances[at]
  }
}
