// Where each oxide of the parent went, rounded for showing so that the figures still add up.
import fields
import ./melt { Run, step_mass }
import ./oxides { Oxide, oxide_count }

const centigram = step_mass / 10

// The page says that the parent weighs 100.00 g.
claim 10_000 * centigram == melt.parent_mass

// The masses are in hundredths of a gram, and `crystals` has one for each layer.
pub data Account { oxide: Oxide, parent: Int, crystals: List<Int>, liquid: Int }

pub Account is fields.Fields

fn rounded(mass: Int) -> Int { (mass + centigram / 2) / centigram }

// The whole mass balance, which has one row for each oxide, under that oxide's name.
pub fn accounts(run: Run) -> List<Account> {
  claim result.size == oxide_count
  claim every oxide: Oxide { result[Int(oxide)].oxide == oxide }
  claim every row in result { is_true_to(row, run) }

  Oxide.all.map(oxide => account(run, oxide))
}

// The figures add up, and each is within a hundredth of a gram of the oxide that the row names.
spec fn is_true_to(row: Account, run: Run) -> Bool {
  row.crystals.sum() + row.liquid == row.parent
    and row.liquid >= 0
    and row.crystals.size == run.layers.size
    and is_near(row.parent, run.parent.get(row.oxide))
    and is_near(row.liquid, run.liquid.get(row.oxide))
    and every at, layer in run.layers {
      row.crystals[at] >= 0
        and is_near(row.crystals[at], layer.steps * layer.mix.content(row.oxide))
    }
}

// Rounding each layer by itself could lose a hundredth. So it's the liquid that's rounded, before
// and after each layer, and the layer gets the difference.
fn account(run: Run, oxide: Oxide) -> Account {
  claim result.oxide == oxide and is_true_to(result, run)

  parent = rounded(run.parent.get(oxide))
  var crystals = List<Int>(), liquid = run.parent.get(oxide)
  for at, layer in run.layers {
    invariant crystals.size == at and crystals.sum() + rounded(liquid) == parent
    invariant liquid >= 0
      and liquid + melt.mass_in(run.layers[..at], oxide) == run.parent.get(oxide)
    invariant every done, earlier in run.layers[..at] {
      crystals[done] >= 0 and is_near(crystals[done], earlier.steps * earlier.mix.content(oxide))
    }

    after = liquid - layer.mass_of(oxide)
    crystals.push(rounded(liquid) - rounded(after))
    liquid = after
  }

  Account { oxide, parent, crystals, liquid: rounded(liquid) }
}

spec fn is_near(shown: Int, mass: Int) -> Bool { -centigram < shown * centigram - mass < centigram }
