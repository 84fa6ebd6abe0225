import ./oxides { Amounts }

// The rest of the 100% is silica. Both numbers are in hundredths of a percent.
fn with_mgo_and_k2o(mgo: Int, k2o: Int) -> Composition {
  Composition(Amounts { values: [10_000 - mgo - k2o, 0, 0, 0, mgo, 0, 0, k2o, 0] })
}

fn sample(mgo: Int, k2o: Int) -> Sample {
  Sample { name: "A", composition: with_mgo_and_k2o(mgo, k2o) }
}

fn path() -> List<Composition> {
  [with_mgo_and_k2o(900, 100), with_mgo_and_k2o(600, 100), with_mgo_and_k2o(300, 100)]
}

fn fit_of(samples: [Sample]) -> Fit { fit(samples, path()) else panic("there are samples") }

test "each rock is paired with the nearest liquid, and a tie goes to the earlier" {
  pairings = fit_of([sample(310, 100), sample(950, 100), sample(750, 100)]).pairings
  expect pairings.map(pairing => pairing.steps) == [2, 0, 0]
  expect pairings[0].residual(:mgo) == -0.1
}

test "rocks on the path score full marks, and no rocks have no score" {
  expect fit_of([sample(600, 100), sample(300, 100)]).score() == 1000
  expect fit([], path()) is none
}

test "the worst oxide is judged by its tolerance, and not by weight" {
  // MgO is out by 0.4%, or 2 tolerances, and K₂O by 0.2%, or 4. SiO₂ is out by 0.2%, or 0.4.
  found = fit_of([sample(560, 120)])
  expect found.worst_oxide() == :k2o and found.typical_miss(:k2o) == 4.0
  expect found.lean_in(:mgo) == :too_rich and found.lean_in(:k2o) == :too_poor

  // The mean square is (4 + 16 + 0.16) / 9 = 2.24, which scores 100 / (1 + 2.24 / 4).
  expect found.score() == 641 and found.pairings[0].score() == 641
  expect found.pairings[0].squared_residuals().to_fixed(3) == "0.240"
}

test "misses on opposite sides don't cancel" {
  found = fit_of([sample(600, 120), sample(300, 80)])
  expect found.worst_oxide() == :k2o and found.typical_miss(:k2o) == 4.0
}

test "a miss of exactly one tolerance is within it" {
  expect not fit_of([sample(600, 105), sample(300, 95)]).is_beyond_tolerance(:k2o)
  expect fit_of([sample(600, 105), sample(300, 94)]).is_beyond_tolerance(:k2o)
}

test "too rich or too poor goes by the size of the misses, and not by their number" {
  expect fit_of([sample(900, 110), sample(600, 110), sample(300, 70)]).lean_in(:k2o) == :too_rich
  expect fit_of([sample(900, 90), sample(600, 90), sample(300, 130)]).lean_in(:k2o) == :too_poor
}

expect score_for(one_tolerance * one_tolerance) == 800
expect score_for(4 * one_tolerance * one_tolerance) == 500

test "m is a tenth closer at exactly a tenth, from the smallest misses to the largest" {
  m = each(0, 1, 21_600, 2_500_000)
  expect is_a_tenth_closer((m + 100) * (m + 100), m * m)
  expect not is_a_tenth_closer((m + 100) * (m + 100) - 1, m * m)
  expect not is_a_tenth_closer(m * m, (m + 100) * (m + 100))
  expect is_a_tenth_closer(2_600_000 * 2_600_000, m * m)
}
