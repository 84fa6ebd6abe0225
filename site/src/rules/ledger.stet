// Where each oxide of the parent went, rounded for showing so that the figures still add up.
import fields
import ./melt { Run, step_mass }
import ./oxides { Oxide }

const centigram = step_mass / 10

// The masses are in hundredths of a gram, and `crystals` has one for each layer.
pub data Account { oxide: Oxide, parent: Int, crystals: List<Int>, liquid: Int }

pub Account is fields.Fields

fn rounded(mass: Int) -> Int { (mass + centigram / 2) / centigram }

// Rounding each layer by itself could lose a hundredth. So it's the liquid that's rounded, before
// and after each layer, and the layer gets the difference.
pub fn account(run: Run, oxide: Oxide) -> Account {
  claim result.crystals.sum() + result.liquid == result.parent
  claim result.liquid >= 0 and result.crystals.size == run.layers.size
  claim is_near(result.parent, run.parent.get(oxide))
    and is_near(result.liquid, run.liquid.get(oxide))
  claim every at, layer in run.layers {
    result.crystals[at] >= 0
      and is_near(result.crystals[at], layer.steps * layer.mix.content(oxide))
  }

  parent = rounded(run.parent.get(oxide))
  var crystals = List<Int>(), liquid = run.parent.get(oxide)
  for at, layer in run.layers {
    invariant crystals.size == at and crystals.sum() + rounded(liquid) == parent
    invariant liquid >= 0
      and liquid + melt.mass_in(run.layers[..at], oxide) == run.parent.get(oxide)
    invariant every done, earlier in run.layers[..at] {
      crystals[done] >= 0 and is_near(crystals[done], earlier.steps * earlier.mix.content(oxide))
    }

    after = liquid - layer.mass_of(oxide)
    crystals.push(rounded(liquid) - rounded(after))
    liquid = after
  }

  Account { oxide, parent, crystals, liquid: rounded(liquid) }
}

spec fn is_near(shown: Int, mass: Int) -> Bool { -centigram < shown * centigram - mass < centigram }
