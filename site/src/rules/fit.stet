// Scores how closely the liquid's path passes the rocks.
import ./composition { Composition, one_percent }
import ./oxides { Oxide, oxide_count }

// A miss is measured in thousandths of its oxide's tolerance, so that a minor oxide such as P₂O₅
// counts for as much as silica.
pub const one_tolerance = 1000

claim every oxide: Oxide { 100 % oxide.tolerance == 0 }

// It's positive if the liquid has more of the oxide than the rock.
pub fn miss(liquid: Composition, rock: Composition, oxide: Oxide) -> Int {
  claim result * oxide.tolerance == (liquid.get(oxide) - rock.get(oxide)) * 100

  (liquid.get(oxide) - rock.get(oxide)) * (100 / oxide.tolerance)
}

fn squared(number: Int) -> Int { number * number }

fn distance(liquid: Composition, rock: Composition) -> Int {
  Oxide.all.sum(oxide => squared(miss(liquid, rock, oxide)))
}

pub data Sample { key name: Text, composition: Composition }

// A rock, and the liquid on the path that's most like it, which comes after `steps` of crystals.
pub data Pairing { key name: Text, rock: Composition, liquid: Composition, steps: Int }

// Of liquids that are equally near, this takes the earliest.
pub fn pair_up(sample: Sample, path: [Composition]) -> Pairing {
  require not path.is_empty()
  claim result.name == sample.name and result.rock == sample.composition
  claim path.get(result.steps) == result.liquid
  claim every other in path {
    distance(result.liquid, result.rock) <= distance(other, result.rock)
  }

  steps = path.find_min_by(liquid => distance(liquid, sample.composition))
    else panic("the path isn't empty")
  Pairing { name: sample.name, rock: sample.composition, liquid: path[steps], steps }
}

pub fn Pairing.miss(self, oxide: Oxide) -> Int { miss(@liquid, @rock, oxide) }

// The liquid's share of the oxide less the rock's, in weight percent.
pub fn Pairing.residual(self, oxide: Oxide) -> F64 {
  F64(@liquid.get(oxide) - @rock.get(oxide)) / F64(one_percent)
}

// This is the Σr² that papers quote, which doesn't weigh the oxides.
pub fn Pairing.squared_residuals(self) -> F64 {
  Oxide.all.sum(oxide => @residual(oxide) * @residual(oxide))
}

pub fn Pairing.score(self) -> Score { score_for(distance(@liquid, @rock) / oxide_count) }

pub type Fit { pub readonly pairings: List<Pairing> } where not pairings.is_empty()

// Returns none if there's no rock to match.
pub fn fit(samples: [Sample], path: [Composition]) -> Fit? {
  require not path.is_empty()
  claim (result is none) == samples.is_empty()
  claim if result is some(found) {
    found.pairings == samples.map(sample => pair_up(sample, path))
  }

  if samples.is_empty() { return none }
  Fit { pairings: samples.map(sample => pair_up(sample, path)) }
}

// The sum of the squared misses in one oxide, over all the rocks.
pub fn Fit.misfit_in(self, oxide: Oxide) -> Int {
  @pairings.sum(pairing => squared(pairing.miss(oxide)))
}

// The mean squared miss, over all the rocks and oxides.
pub fn Fit.misfit(self) -> Int {
  Oxide.all.sum(oxide => @misfit_in(oxide)) / (oxide_count * @pairings.size)
}

pub fn Fit.score(self) -> Score { score_for(@misfit()) }

// Of oxides that are matched equally badly, this names the first.
pub fn Fit.worst_oxide(self) -> Oxide {
  claim every other: Oxide { @misfit_in(other) <= @misfit_in(result) }

  Oxide.all.min_by(oxide => -@misfit_in(oxide)) else panic("there are oxides")
}

// The root mean square of an oxide's misses, in tolerances.
pub fn Fit.typical_miss(self, oxide: Oxide) -> F64 {
  (F64(@misfit_in(oxide)) / F64(@pairings.size)).sqrt() / F64(one_tolerance)
}

pub fn Fit.is_beyond_tolerance(self, oxide: Oxide) -> Bool {
  @misfit_in(oxide) > squared(one_tolerance) * @pairings.size
}

// Whether the liquid has more of the oxide than the rocks do, on average.
pub fn Fit.is_too_rich_in(self, oxide: Oxide) -> Bool {
  @pairings.sum(pairing => pairing.miss(oxide)) > 0
}

// A score is in tenths of a point, out of a hundred points.
pub type Score = Int where 0 <= it <= 1000

// A typical miss of one tolerance scores 80 points, and one of two scores 50.
const half_marks = 4 * one_tolerance * one_tolerance

pub fn score_for(misfit: Int) -> Score {
  require misfit >= 0
  claim (result == 1000) == (misfit == 0)

  1000 * half_marks / (half_marks + misfit)
}

pub proof fn a_closer_fit_never_scores_less(closer: Size, further: Size) {
  require closer <= further
  claim score_for(closer) >= score_for(further)
}
