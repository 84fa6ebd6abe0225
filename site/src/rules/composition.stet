// Rocks and liquids are compared as compositions, which are recalculated to total 100%.
import ./oxides { Amounts, Oxide }

// A composition is in thousandths of a weight percent.
pub const one_percent = 1000

pub type Composition { pub readonly amounts: Amounts }
  claim every oxide: Oxide { 0 <= @amounts.get(oxide) <= 100 * one_percent }

// `masses` may be in any unit. Each oxide is rounded to the nearest.
pub fn Composition.new(masses: Amounts) -> Composition {
  proved require masses.values.sum() > 0 and every oxide: Oxide { masses.get(oxide) >= 0 }
  claim result.has_proportions_of(masses)

  total = masses.total()
  Composition {
    amounts: Amounts.by(oxide => (masses.get(oxide) * 100 * one_percent + total / 2) / total),
  }
}

// Each oxide is within half a thousandth of a percent of its share of all nine masses.
pub spec fn Composition.has_proportions_of(self, masses: Amounts) -> Bool {
  whole = masses.values.sum()
  every oxide: Oxide {
    error = @get(oxide) * whole - masses.get(oxide) * 100_000
    -whole <= 2 * error <= whole
  }
}

pub fn Composition.get(self, oxide: Oxide) -> Int { @amounts.get(oxide) }

pub fn Composition.percent(self, oxide: Oxide) -> F64 { F64(@get(oxide)) / F64(one_percent) }

test "masses are recalculated to 100%" {
  composition = Composition(Amounts { values: [2, 0, 0, 0, 1, 0, 0, 0, 0] })
  expect composition.get(:sio2) == 66_667 and composition.percent(:mgo) == 33.333
}
