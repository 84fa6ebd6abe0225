// The minerals that can crystallize. Each has one typical composition, without water.
import ./oxides { Oxide, oxide_count }

// A mineral's recipe is in hundredths of a weight percent, so this is all of it.
pub const whole_recipe = 10_000

pub table Mineral    | label: Str           | variety: Str {
  olivine            | "Olivine"            | "Fo₈₅"
  iron_olivine       | "Iron olivine"       | "Fo₆₀"
  augite             | "Augite"             | "Mg# 79"
  iron_augite        | "Iron augite"        | "Mg# 57"
  orthopyroxene      | "Orthopyroxene"      | "Mg# 70"
  hornblende         | "Hornblende"         | "Mg# 66"
  calcic_plagioclase | "Calcic plagioclase" | "An₈₀"
  sodic_plagioclase  | "Sodic plagioclase"  | "An₄₅"
  alkali_feldspar    | "Alkali feldspar"    | "Or₅₅"
  magnetite          | "Magnetite"          | "Usp₄₀"
  ilmenite           | "Ilmenite"           | "FeTiO₃"
  apatite            | "Apatite"            | "Ca₅(PO₄)₃"
  quartz             | "Quartz"             | "SiO₂"
}

// The columns are SiO₂, TiO₂, Al₂O₃, FeO, MgO, CaO, Na₂O, K₂O and P₂O₅.
table recipe(mineral: Mineral) -> [Int; oxide_count] {
  :olivine            => [4000, 0, 0, 1430, 4540, 30, 0, 0, 0]
  :iron_olivine       => [3630, 0, 0, 3450, 2890, 30, 0, 0, 0]
  :augite             => [5100, 90, 340, 760, 1600, 2080, 30, 0, 0]
  :iron_augite        => [5060, 80, 180, 1620, 1200, 1830, 30, 0, 0]
  :orthopyroxene      => [5360, 30, 150, 1840, 2460, 160, 0, 0, 0]
  :hornblende         => [4400, 240, 1180, 1320, 1420, 1160, 230, 50, 0]
  :calcic_plagioclase => [4810, 0, 3290, 50, 0, 1620, 225, 5, 0]
  :sodic_plagioclase  => [5690, 0, 2710, 30, 0, 920, 610, 40, 0]
  :alkali_feldspar    => [6580, 0, 1930, 10, 0, 50, 490, 940, 0]
  :magnetite          => [0, 1400, 300, 8050, 250, 0, 0, 0, 0]
  :ilmenite           => [0, 5000, 20, 4730, 250, 0, 0, 0, 0]
  :apatite            => [0, 0, 0, 0, 0, 5650, 0, 0, 4350]
  :quartz             => [10_000, 0, 0, 0, 0, 0, 0, 0, 0]
}

// How much of the mineral is this oxide, out of `whole_recipe`.
pub fn Mineral.content(self, oxide: Oxide) -> Int {
  claim 0 <= result <= whole_recipe

  recipe(self)[Int(oxide)]
}

// A gram of any mineral takes exactly a gram out of the liquid.
claim every mineral: Mineral {
  Oxide.all.sum(oxide => mineral.content(oxide)) == whole_recipe
}

test "the recipes' columns are in the oxides' order" {
  expect Mineral.olivine.content(:mgo) == 4540 and Mineral.ilmenite.content(:tio2) == 5000
  expect Mineral.apatite.content(:p2o5) == 4350 and Mineral.alkali_feldspar.content(:k2o) == 940
}
