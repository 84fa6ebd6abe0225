import ../helpers { basalt, mix_of, only, two_minerals }
import ./melt { Stage }
import ./mix { Mix, Share }
import ./oxides { Amounts }

test "layers that would each round to nothing still add up" {
  // Each layer takes 0.0039 g of CaO.
  stage = only(:olivine, 13)
  expect account(melt.crystallize(basalt, [stage, stage, stage]), :cao)
    == Account { oxide: :cao, parent: 1100, crystals: [0, 1, 0], liquid: 1099 }
}

test "minerals that would each round to nothing still add up" {
  // Each olivine takes 0.0039 g of CaO, and the quartz takes none.
  stages = [Mineral.quartz, :olivine, :iron_olivine].map(mineral => only(mineral, 13))
  expect by_mineral(melt.crystallize(basalt, stages)).accounts[Int(Oxide.cao)]
    == Account { oxide: :cao, parent: 1100, crystals: [0, 1, 0], liquid: 1099 }
}

test "the minerals' weights add up to the crystals, and a mere trace is still listed" {
  mix = mix_of([(:quartz, 1), (:augite, 333), (:olivine, 333), (:magnetite, 333), (:apatite, 0)])
  found = by_mineral(melt.crystallize(basalt, [Stage { mix, steps: 1 }]))
  expect found.minerals == [:olivine, :augite, :magnetite, :quartz]
  expect found.weights == [3, 4, 3, 0]
}

test "a stage that stops counts as far as it ran, and later ones don't count" {
  stages = [only(:olivine, 900), only(:quartz, 10)]
  found = by_mineral(melt.crystallize(basalt, stages))
  expect found.minerals == [:olivine] and found.weights == [2200]
}

// This multiplies amounts, shares and compositions in grams, as a student would.
fn slow_grams(run: Run, mineral: Mineral, fraction: F64) -> F64 {
  var grams = 0.0
  for layer in run.layers {
    for part in layer.mix.parts {
      if part.mineral == mineral {
        grams += F64(layer.steps) / 10.0 * F64(part.share) / 1000.0 * fraction
      }
    }
  }

  grams
}

test "the balance by mineral matches a slow model" (drawn: List<(Mineral, Mineral, Share, u8)>) {
  stages =
    drawn.map(((first, second, share, steps)) => two_minerals(first, second, share, Int(steps) / 4))
  run = melt.crystallize(basalt, stages)
  found = by_mineral(run)
  expect found.minerals == Mineral.all.filter(mineral => slow_grams(run, mineral, 1.0) > 0.0)
  for at, mineral in found.minerals {
    expect (F64(found.weights[at]) / 100.0 - slow_grams(run, mineral, 1.0)).abs() < 0.01
    for row in found.accounts {
      exact = slow_grams(run, mineral, F64(mineral.content(row.oxide)) / 10_000.0)
      expect (F64(row.crystals[at]) / 100.0 - exact).abs() < 0.01
    }
  }

  expect found.accounts.all(row => row.crystals.sum() + row.liquid == row.parent)
}
