// These are the grams of each oxide that hold a mole of its metal.
const molar_masses = [60.08, 79.87, 50.98, 71.84, 40.30, 56.08, 30.99, 47.10, 70.97]

fn atoms(mineral: Mineral, oxide: Oxide) -> F64 {
  F64(mineral.content(oxide)) / molar_masses[Int(oxide)]
}

// A variety such as Fo₈₅ or An₈₀ gives one metal's share of the atoms that can take its place.
test "each silicate's recipe is the variety that its label says" {
  (mineral, metal, variety, percent) = each(
    (Mineral.olivine, Oxide.mgo, "Fo₈₅", 85.0),
    (:iron_olivine, :mgo, "Fo₆₀", 60.0),
    (:augite, :mgo, "Mg# 79", 79.0),
    (:iron_augite, :mgo, "Mg# 57", 57.0),
    (:orthopyroxene, :mgo, "Mg# 70", 70.0),
    (:hornblende, :mgo, "Mg# 66", 66.0),
    (:calcic_plagioclase, :cao, "An₈₀", 80.0),
    (:sodic_plagioclase, :cao, "An₄₅", 45.0),
    (:alkali_feldspar, :k2o, "Or₅₅", 55.0),
  )
  rivals: List<Oxide> = if metal == :mgo { [:mgo, :feo] } else { [:cao, :na2o, :k2o] }
  share = 100.0 * atoms(mineral, metal) / rivals.sum(oxide => atoms(mineral, oxide))
  expect mineral.variety == variety and (share - percent).abs() < 1.0
}
