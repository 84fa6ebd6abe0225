// The chemical ingredients of a rock, which geologists report as oxides.

pub const oxide_count = 9

// All iron is counted as FeO. `tolerance` is how far two analyses of one liquid may fairly differ,
// in hundredths of a weight percent.
pub table Oxide | formula: Str | meaning: Str | tolerance: Int {
  sio2          | "SiO₂"       | "silica"     | 50
  tio2          | "TiO₂"       | "titanium"   | 10
  al2o3         | "Al₂O₃"      | "aluminum"   | 25
  feo           | "FeO"        | "iron"       | 25
  mgo           | "MgO"        | "magnesium"  | 20
  cao           | "CaO"        | "calcium"    | 20
  na2o          | "Na₂O"       | "sodium"     | 10
  k2o           | "K₂O"        | "potassium"  | 5
  p2o5          | "P₂O₅"       | "phosphorus" | 4
}

pub fn Oxide.tolerance_percent(self) -> F64 { F64(@tolerance) / 100.0 }

// A whole number for each oxide. Whatever holds one says what its unit is.
pub data Amounts { values: [Int; oxide_count] }

pub fn Amounts.by(amount_of: pure fn(Oxide) -> Int) -> Amounts {
  claim every oxide: Oxide { result.get(oxide) == amount_of(oxide) }

  var values = [0; oxide_count]
  for at, oxide in Oxide.all {
    invariant every done: Oxide { Int(done) >= at or values[Int(done)] == amount_of(done) }

    values[Int(oxide)] = amount_of(oxide)
  }

  Amounts { values }
}

pub fn Amounts.get(self, oxide: Oxide) -> Int { @values[Int(oxide)] }

pub fn Amounts.total(self) -> Int { @values.sum() }

test "amounts are kept by oxide" {
  tolerances = Amounts.by(oxide => oxide.tolerance)
  expect tolerances.get(:sio2) == 50 and tolerances.get(:p2o5) == 4
  expect tolerances.total() == 169
}
