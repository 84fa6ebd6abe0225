// Scores how closely the liquid's path passes the rocks.
import ./composition { Composition, one_percent }
import ./oxides { Oxide, oxide_count }

// A miss is measured in thousandths of its oxide's tolerance, so that a minor oxide such as P₂O₅
// counts for as much as silica.
pub const one_tolerance = 1000

claim every oxide: Oxide { 100 % oxide.tolerance == 0 }

// It's positive if the liquid has more of the oxide than the rock.
pub fn miss(liquid: Composition, rock: Composition, oxide: Oxide) -> Int {
  claim result * oxide.tolerance == (liquid.get(oxide) - rock.get(oxide)) * 100

  (liquid.get(oxide) - rock.get(oxide)) * (100 / oxide.tolerance)
}

fn squared(number: Int) -> Int { number * number }

// The claims use this, and none of the code's own arithmetic. A composition is in thousandths of a
// percent and a tolerance is in hundredths, so this is in millionths of a tolerance squared.
spec fn squared_miss(liquid: Composition, rock: Composition, oxide: Oxide) -> Int {
  opaque

  claim result >= 0

  thousandths = (liquid.get(oxide) - rock.get(oxide)) * 100 / oxide.tolerance
  thousandths * thousandths
}

pub spec fn squared_misses(liquid: Composition, rock: Composition) -> Int {
  claim every oxide: Oxide { result >= squared_miss(liquid, rock, oxide) }

  Oxide.all.sum(oxide => squared_miss(liquid, rock, oxide))
}

pub fn distance(liquid: Composition, rock: Composition) -> Int {
  claim result == squared_misses(liquid, rock)

  Oxide.all.sum(oxide => squared(miss(liquid, rock, oxide)))
}

pub data Sample { key name: Text, composition: Composition }

// A rock, and the liquid on the path that's most like it, which comes after `steps` of crystals.
pub data Pairing { key name: Text, rock: Composition, liquid: Composition, steps: Int }

// Of liquids that are equally near, this takes the earliest.
pub fn pair_up(sample: Sample, path: [Composition]) -> Pairing {
  require not path.is_empty()
  claim result.name == sample.name and result.rock == sample.composition
  claim path.get(result.steps) == result.liquid
  claim every other in path {
    squared_misses(result.liquid, result.rock) <= squared_misses(other, result.rock)
  }

  steps = path.find_min_by(liquid => distance(liquid, sample.composition))
    else panic("the path isn't empty")
  Pairing { name: sample.name, rock: sample.composition, liquid: path[steps], steps }
}

pub fn Pairing.miss(self, oxide: Oxide) -> Int {
  claim result * oxide.tolerance == (@liquid.get(oxide) - @rock.get(oxide)) * 100
  claim result * result == squared_miss(@liquid, @rock, oxide)

  miss(@liquid, @rock, oxide)
}

// The liquid's share of the oxide less the rock's, in weight percent.
pub fn Pairing.residual(self, oxide: Oxide) -> F64 {
  F64(@liquid.get(oxide) - @rock.get(oxide)) / F64(one_percent)
}

// This is the Σr² that papers quote, which doesn't weigh the oxides.
pub fn Pairing.squared_residuals(self) -> F64 {
  Oxide.all.sum(oxide => @residual(oxide) * @residual(oxide))
}

// The mean squared miss, over this rock's oxides.
pub fn Pairing.misfit(self) -> Size {
  claim result == squared_misses(@liquid, @rock) / 9

  distance(@liquid, @rock) / oxide_count
}

// Of oxides that are matched equally badly, this names the first.
pub fn Pairing.worst_oxide(self) -> Oxide {
  claim every other: Oxide {
    squared_miss(@liquid, @rock, other) <= squared_miss(@liquid, @rock, result)
  }

  Oxide.all.min_by(oxide => -squared(@miss(oxide))) else panic("there are oxides")
}

pub fn Pairing.score(self) -> Score {
  claim result == points_for(squared_misses(@liquid, @rock) / 9)

  score_for(@misfit())
}

pub type Fit { pub readonly pairings: List<Pairing> } where not pairings.is_empty()

// Returns none if there's no rock to match.
pub fn fit(samples: [Sample], path: [Composition]) -> Fit? {
  require not path.is_empty()
  claim (result is none) == samples.is_empty()
  claim if result is some(found) {
    found.pairings == samples.map(sample => pair_up(sample, path))
  }

  if samples.is_empty() { return none }
  Fit { pairings: samples.map(sample => pair_up(sample, path)) }
}

// The sum of the squared misses in one oxide, over all the rocks.
pub fn Fit.misfit_in(self, oxide: Oxide) -> Int {
  claim result == @pairings.sum(pairing => squared_miss(pairing.liquid, pairing.rock, oxide))

  @pairings.sum(pairing => squared(pairing.miss(oxide)))
}

// The mean squared miss, over all the rocks and oxides.
pub fn Fit.misfit(self) -> Int {
  claim result == mean_squared_miss(@pairings)

  proof sum_by_rows_or_columns(
    @pairings,
    Oxide.all,
    (pairing, oxide) => squared_miss(pairing.liquid, pairing.rock, oxide),
    pairing => squared_misses(pairing.liquid, pairing.rock),
    oxide => @pairings.sum(pairing => squared_miss(pairing.liquid, pairing.rock, oxide)),
  )
  Oxide.all.sum(oxide => @misfit_in(oxide)) / (oxide_count * @pairings.size)
}

spec fn mean_squared_miss(pairings: [Pairing]) -> Int {
  pairings.sum(pairing => squared_misses(pairing.liquid, pairing.rock)) / (9 * pairings.size)
}

pub fn Fit.score(self) -> Score {
  claim result == points_for(mean_squared_miss(@pairings))

  score_for(@misfit())
}

// A path that's within tolerance of every rock is a good match, and one through them is perfect.
pub proof fn a_close_path_scores_well(found: Fit) {
  claim if no_miss_exceeds(0, found) { found.score() == 1000 }
  claim if no_miss_exceeds(1_000_000, found) { found.score() >= 800 }

  if no_miss_exceeds(0, found) { mean_is_at_most(0, found) }

  // One tolerance, squared, is a million.
  if no_miss_exceeds(1_000_000, found) { mean_is_at_most(1_000_000, found) }
}

spec fn no_miss_exceeds(square: Int, found: Fit) -> Bool {
  every pairing in found.pairings {
    every oxide: Oxide { squared_miss(pairing.liquid, pairing.rock, oxide) <= square }
  }
}

proof fn mean_is_at_most(square: Int, found: Fit) {
  require no_miss_exceeds(square, found)
  claim 0 <= mean_squared_miss(found.pairings) <= square

  // Each rock adds nine squares.
  sum_bounds(found.pairings, each => squared_misses(each.liquid, each.rock), 0, 9 * square)
}

// However well the rest match, a miss in any one oxide of any one rock costs its share of points.
pub proof fn no_miss_is_overlooked(found: Fit, pairing: Pairing, oxide: Oxide) {
  require found.pairings.has(pairing)

  spec square = squared_miss(pairing.liquid, pairing.rock, oxide)
  claim found.score() <= points_for(square / (9 * found.pairings.size))

  prove square <= found.pairings.sum(each => squared_misses(each.liquid, each.rock))
  prove 0 <= square / (9 * found.pairings.size) <= mean_squared_miss(found.pairings)
}

// Of oxides that are matched equally badly, this names the first.
pub fn Fit.worst_oxide(self) -> Oxide {
  claim every other: Oxide { @misfit_in(other) <= @misfit_in(result) }

  Oxide.all.min_by(oxide => -@misfit_in(oxide)) else panic("there are oxides")
}

// The root mean square of an oxide's misses, in tolerances.
pub fn Fit.typical_miss(self, oxide: Oxide) -> F64 {
  (F64(@misfit_in(oxide)) / F64(@pairings.size)).sqrt() / F64(one_tolerance)
}

pub fn Fit.is_beyond_tolerance(self, oxide: Oxide) -> Bool {
  @misfit_in(oxide) > squared(one_tolerance) * @pairings.size
}

// How the liquids compare with their rocks in one oxide, on average.
pub type Lean = too_rich | too_poor | even

pub fn Fit.lean_in(self, oxide: Oxide) -> Lean {
  spec liquids = @pairings.sum(pairing => pairing.liquid.get(oxide))
  spec rocks = @pairings.sum(pairing => pairing.rock.get(oxide))
  claim (result == :too_rich) == (liquids > rocks) and (result == :too_poor) == (liquids < rocks)

  excess = @pairings.sum(pairing => pairing.liquid.get(oxide) - pairing.rock.get(oxide))
  if excess > 0 { :too_rich } else if excess < 0 { :too_poor } else { :even }
}

// A score is in tenths of a point, out of a hundred points.
pub type Score = Int where 0 <= it <= 1000

// A typical miss of one tolerance scores 80 points, and one of two scores 50.
const half_marks = 4 * one_tolerance * one_tolerance

// The score is 100 / (1 + m² / 4), rounded down to a tenth. `mean_square` is m², in millionths.
spec fn points_for(mean_square: Int) -> Int { 4_000_000_000 / (4_000_000 + mean_square) }

pub fn score_for(misfit: Int) -> Score {
  require misfit >= 0
  claim result == points_for(misfit)
  claim (result == 1000) == (misfit == 0)

  1000 * half_marks / (half_marks + misfit)
}

pub proof fn a_closer_fit_never_scores_less(closer: Size, further: Size) {
  require closer <= further
  claim score_for(closer) >= score_for(further)
}

// This is m, the typical miss behind a score, in tolerances.
pub fn typical_miss_for(misfit: Size) -> F64 { F64(misfit).sqrt() / F64(one_tolerance) }

// Whether m falls by at least a tenth of a tolerance from one misfit to the other. That's
// √before ≥ √after + tenth, which is squared twice here so that nothing is rounded.
pub fn is_a_tenth_closer(before: Size, after: Size) -> Bool {
  tenth = one_tolerance / 10
  spare = i128(before) - after - tenth * tenth
  spare >= 0 and spare * spare >= i128(after) * 4 * tenth * tenth
}

// `from` and `to` are values of m, in thousandths of a tolerance.
pub proof fn a_tenth_closer_is_about_m(before: Size, after: Size, from: Size, to: Size) {
  claim if before >= from * from and after <= to * to and from - to >= 100 {
    is_a_tenth_closer(before, after)
  }

  claim if before <= from * from and after >= to * to and from - to < 100 {
    not is_a_tenth_closer(before, after)
  }
}
