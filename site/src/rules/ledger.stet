// Where each oxide of the parent went, rounded for showing so that the figures still add up.
import fields
import ./melt { Layer, Run, step_mass }
import ./minerals { Mineral, whole_recipe }
import ./oxides { Oxide, oxide_count }
import ./mix

const centigram = step_mass / 10

// The page says that the parent weighs 100.00 g.
claim 10_000 * centigram == melt.parent_mass

// The masses are in hundredths of a gram, and `crystals` has one for each layer, or each mineral.
pub data Account { oxide: Oxide, parent: Int, crystals: List<Int>, liquid: Int }

pub Account is fields.Fields

fn rounded(mass: Int) -> Int { (mass + centigram / 2) / centigram }

// The whole mass balance, which has one row for each oxide, under that oxide's name.
pub fn accounts(run: Run) -> List<Account> {
  claim result.size == oxide_count
  claim every oxide: Oxide { result[Int(oxide)].oxide == oxide }
  claim every row in result { is_true_to(row, run) }

  Oxide.all.map(oxide => account(run, oxide))
}

// The figures add up, and each is within a hundredth of a gram of the oxide that the row names.
spec fn is_true_to(row: Account, run: Run) -> Bool {
  row.crystals.sum() + row.liquid == row.parent
    and row.liquid >= 0
    and row.crystals.size == run.layers.size
    and is_near(row.parent, run.parent.get(row.oxide))
    and is_near(row.liquid, run.liquid.get(row.oxide))
    and every at, layer in run.layers {
      row.crystals[at] >= 0
        and is_near(row.crystals[at], layer.steps * layer.mix.content(row.oxide))
    }
}

fn account(run: Run, oxide: Oxide) -> Account {
  claim result.oxide == oxide and is_true_to(result, run)

  rounded_account(run, oxide, run.layers.map(layer => layer.mass_of(oxide)))
}

// `masses` are all the crystals' masses of the oxide, however they're divided.
fn rounded_account(run: Run, oxide: Oxide, masses: [Int]) -> Account {
  proved require masses.all(mass => mass >= 0) and masses.sum() == melt.mass_in(run.layers, oxide)

  Account {
    oxide,
    parent: rounded(run.parent.get(oxide)),
    crystals: rounded_parts(run.parent.get(oxide), masses),
    liquid: rounded(run.liquid.get(oxide)),
  }
}

// Rounding each part by itself could lose a hundredth. So it's what's left of the whole that's
// rounded, before and after each part, and the part gets the difference.
fn rounded_parts(whole: Int, masses: [Int]) -> List<Int> {
  proved require masses.all(mass => mass >= 0) and masses.sum() <= whole
  claim result.size == masses.size
  claim result.sum() + rounded(whole - masses.sum()) == rounded(whole)
  claim every at, mass in masses { result[at] >= 0 and is_near(result[at], mass) }

  var parts = List<Int>(), left = whole
  for at, mass in masses {
    invariant parts.size == at and parts.sum() + rounded(left) == rounded(whole)
    invariant left + masses[..at].sum() == whole

    parts.push(rounded(left) - rounded(left - mass))
    left -= mass
  }

  parts
}

spec fn is_near(shown: Int, mass: Int) -> Bool { -centigram < shown * centigram - mass < centigram }

// The mass balance by mineral. Each of `minerals` has its weight in `weights`, in hundredths of a
// gram, and its mass of an oxide in that account's `crystals`, at the same position.
pub data MineralLedger { minerals: List<Mineral>, weights: List<Int>, accounts: List<Account> }

pub fn by_mineral(run: Run) -> MineralLedger {
  // There's a column for just the minerals that have crystallized, in the order of their list.
  claim result.minerals == Mineral.all.filter(
    mineral => run.layers.any(layer => layer.steps > 0 and layer.mix.share_of(mineral) > 0)
  )

  // The weights add up to the crystals, and each is within a hundredth of a gram.
  claim result.weights.size == result.minerals.size
  claim result.weights.sum() == 10 * melt.steps_in(run.layers)
  claim every at, mineral in result.minerals {
    is_near(result.weights[at], grown(run.layers, mineral) * whole_recipe)
  }

  claim result.accounts.size == oxide_count
  claim every oxide: Oxide {
    (row, by_stage) = (result.accounts[Int(oxide)], accounts(run)[Int(oxide)])
    row.oxide == oxide and row.parent == by_stage.parent and row.liquid == by_stage.liquid
  }

  claim every row in result.accounts { is_true_to_minerals(row, result.minerals, run) }

  minerals = Mineral.all.filter(mineral => amount_of(run.layers, mineral) > 0)
  MineralLedger {
    minerals,
    weights: weights_of(run.layers, minerals),
    accounts: Oxide.all.map(oxide => mineral_account(run, minerals, oxide)),
  }
}

// The figures add up, each is within a hundredth of a gram, and no mineral is shown with an oxide
// that it doesn't contain.
spec fn is_true_to_minerals(row: Account, minerals: [Mineral], run: Run) -> Bool {
  row.crystals.sum() + row.liquid == row.parent
    and row.crystals.size == minerals.size
    and every at, mineral in minerals {
      row.crystals[at] >= 0
        and is_near(row.crystals[at], grown(run.layers, mineral) * mineral.content(row.oxide))
        and (mineral.content(row.oxide) > 0 or row.crystals[at] == 0)
    }
}

// How much of a mineral the layers hold, in thousandths of a step. The claims use this, and the
// code uses `amount_of`, so that one slip can't change both.
spec fn grown(layers: [Layer], mineral: Mineral) -> Int {
  claim result >= 0

  layers.sum(layer => layer.steps * layer.mix.share_of(mineral))
}

fn amount_of(layers: [Layer], mineral: Mineral) -> Int {
  claim result == grown(layers, mineral) and result >= 0
  claim (result > 0) == layers.any(layer => layer.steps > 0 and layer.mix.share_of(mineral) > 0)

  layers.sum(layer => layer.steps * layer.mix.share_of(mineral))
}

spec fn minerals_in(layers: [Layer]) -> [Mineral] {
  Mineral.all.filter(mineral => grown(layers, mineral) > 0)
}

fn weights_of(layers: [Layer], minerals: [Mineral]) -> List<Int> {
  proved require minerals == minerals_in(layers)
  claim result.size == minerals.size and result.sum() == 10 * melt.steps_in(layers)
  claim every at, mineral in minerals { is_near(result[at], grown(layers, mineral) * whole_recipe) }

  proof minerals_make_up_the_layers(layers, _ => whole_recipe)
  masses = minerals.map(mineral => amount_of(layers, mineral) * whole_recipe)
  proof sum_same(
    layers,
    layer => layer.steps * layer.mix.parts.sum(part => part.share * whole_recipe),
    layer => layer.steps * step_mass,
  )
  proof sum_scaled(layers, step_mass, layer => Int(layer.steps), layer => layer.steps * step_mass)
  prove masses.sum() == minerals.sum(mineral => grown(layers, mineral) * whole_recipe)
  prove masses.sum() == melt.steps_in(layers) * step_mass
  rounded_parts(melt.steps_in(layers) * step_mass, masses)
}

fn mineral_account(run: Run, minerals: [Mineral], oxide: Oxide) -> Account {
  proved require minerals == minerals_in(run.layers)
  claim result.oxide == oxide and is_true_to_minerals(result, minerals, run)
  claim result.parent == account(run, oxide).parent and result.liquid == account(run, oxide).liquid

  proof minerals_make_up_the_layers(run.layers, mineral => mineral.content(oxide))
  masses = minerals.map(mineral => amount_of(run.layers, mineral) * mineral.content(oxide))
  proof sum_same(
    run.layers,
    layer => layer.steps * layer.mix.parts.sum(part => part.share * part.mineral.content(oxide)),
    layer => layer.steps * layer.mix.content(oxide),
  )
  prove masses.sum() == minerals.sum(mineral => grown(run.layers, mineral) * mineral.content(oxide))
  rounded_account(run, oxide, masses)
}

// The crystals weigh the same, whether they're added up by mineral or by layer. `weight` is how
// much of a mineral counts, such as its content of one oxide.
proof fn minerals_make_up_the_layers(layers: [Layer], weight: pure fn(Mineral) -> Int) {
  claim minerals_in(layers).sum(mineral => grown(layers, mineral) * weight(mineral)) == layers.sum(
    layer => layer.steps * layer.mix.parts.sum(part => part.share * weight(part.mineral))
  )

  prove every layer in layers {
    layer.steps * layer.mix.parts.sum(part => part.share * weight(part.mineral))
      == Mineral.all.sum(mineral => layer.steps * layer.mix.share_of(mineral) * weight(mineral))
  } by {
    mix.minerals_make_up_the_mix(layer.mix, weight)
    sum_scaled(
      Mineral.all,
      layer.steps,
      mineral => layer.mix.share_of(mineral) * weight(mineral),
      mineral => layer.steps * layer.mix.share_of(mineral) * weight(mineral),
    )
  }

  prove every mineral: Mineral {
    grown(layers, mineral) * weight(mineral)
      == layers.sum(layer => layer.steps * layer.mix.share_of(mineral) * weight(mineral))
  } by {
    sum_scaled(
      layers,
      weight(mineral),
      layer => layer.steps * layer.mix.share_of(mineral),
      layer => layer.steps * layer.mix.share_of(mineral) * weight(mineral),
    )
  }

  sum_by_rows_or_columns(
    layers,
    Mineral.all,
    (layer, mineral) => layer.steps * layer.mix.share_of(mineral) * weight(mineral),
    layer => layer.steps * layer.mix.parts.sum(part => part.share * weight(part.mineral)),
    mineral => grown(layers, mineral) * weight(mineral),
  )
}
