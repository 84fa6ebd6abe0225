import ./melt { Stage }
import ./mix { Mix }
import ./oxides { Amounts }

test "layers that would each round to nothing still add up" {
  // Each layer takes 0.0039 g of CaO.
  stage = Stage { mix: Mix.only(:olivine), steps: 13 }
  basalt = Amounts { values: [4900, 150, 1500, 1050, 1000, 1100, 230, 50, 20] }
  expect account(melt.crystallize(basalt, [stage, stage, stage]), :cao)
    == Account { oxide: :cao, parent: 1100, crystals: [0, 1, 0], liquid: 1099 }
}
