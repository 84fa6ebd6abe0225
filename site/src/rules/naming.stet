// Names a lava by its silica and its total alkalis, after Le Bas and others (1986).
import ./composition { Composition }

pub table Kind            | label: Str {
  picrobasalt             | "picrobasalt"
  basalt                  | "basalt"
  basaltic_andesite       | "basaltic andesite"
  andesite                | "andesite"
  dacite                  | "dacite"
  rhyolite                | "rhyolite"
  trachybasalt            | "trachybasalt"
  basaltic_trachyandesite | "basaltic trachyandesite"
  trachyandesite          | "trachyandesite"
  trachyte                | "trachyte"
  basanite                | "basanite"
  phonotephrite           | "phonotephrite"
  tephriphonolite         | "tephriphonolite"
  phonolite               | "phonolite"
}

// The corners of each kind's field, as silica and then alkalis, in weight percent.
pub table corners(kind: Kind) -> List<(F64, F64)> {
  :picrobasalt             => [(41.0, 0.0), (41.0, 3.0), (45.0, 3.0), (45.0, 0.0)]
  :basalt                  => [(45.0, 0.0), (45.0, 5.0), (52.0, 5.0), (52.0, 0.0)]
  :basaltic_andesite       => [(52.0, 0.0), (52.0, 5.0), (57.0, 5.9), (57.0, 0.0)]
  :andesite                => [(57.0, 0.0), (57.0, 5.9), (63.0, 7.0), (63.0, 0.0)]
  :dacite                  => [(63.0, 0.0), (63.0, 7.0), (69.0, 8.0), (77.0, 0.0)]
  :rhyolite                => [(77.0, 0.0), (69.0, 8.0), (69.0, 17.7), (85.0, 17.7), (85.0, 0.0)]
  :trachybasalt            => [(45.0, 5.0), (49.4, 7.3), (52.0, 5.0)]
  :basaltic_trachyandesite => [(52.0, 5.0), (49.4, 7.3), (53.0, 9.3), (57.0, 5.9)]
  :trachyandesite          => [(57.0, 5.9), (53.0, 9.3), (57.6, 11.7), (63.0, 7.0)]
  :trachyte                => [(63.0, 7.0), (57.6, 11.7), (69.0, 17.7), (69.0, 8.0)]
  :basanite                => [(41.0, 3.0), (41.0, 7.0), (45.0, 9.4), (49.4, 7.3), (45.0, 5.0), (45.0, 3.0)]
  :phonotephrite           => [(45.0, 9.4), (48.4, 11.5), (53.0, 9.3), (49.4, 7.3)]
  :tephriphonolite         => [(48.4, 11.5), (52.5, 14.0), (57.6, 11.7), (53.0, 9.3)]
  :phonolite               => [(52.5, 14.0), (52.5, 17.7), (69.0, 17.7), (57.6, 11.7)]
}

fn alkalis(composition: Composition) -> F64 {
  composition.percent(:na2o) + composition.percent(:k2o)
}

pub fn name_of(composition: Composition) -> Str {
  kind_at(composition.percent(:sio2), alkalis(composition))?.label else "unclassified"
}

fn kind_at(silica: F64, total_alkalis: F64) -> Kind? {
  Kind.all.first_where(kind => surrounds(corners(kind), silica, total_alkalis))
}

// A ray that goes right from a point inside a polygon crosses its edges an odd number of times.
fn surrounds(polygon: [(F64, F64)], x: F64, y: F64) -> Bool {
  var is_inside = false
  for at, (from_x, from_y) in polygon {
    (to_x, to_y) = polygon[(at + 1) % polygon.size]
    if (from_y > y) == (to_y > y) { continue }
    if x < from_x + (y - from_y) / (to_y - from_y) * (to_x - from_x) { is_inside = not is_inside }
  }

  is_inside
}

test "lavas get their usual names" {
  expect kind_at(49.0, 2.5) == some(:basalt) and kind_at(52.0, 4.0) == some(:basaltic_andesite)
  expect kind_at(60.0, 5.0) == some(:andesite) and kind_at(60.0, 7.0) == some(:trachyandesite)
  expect kind_at(66.0, 6.0) == some(:dacite) and kind_at(74.0, 8.0) == some(:rhyolite)
  expect kind_at(62.0, 11.0) == some(:trachyte) and kind_at(44.0, 5.0) == some(:basanite)
  expect kind_at(30.0, 2.0) is none
}

test "the fields don't overlap, and leave no gaps among the common lavas" (x: u8, y: u8) {
  (silica, total_alkalis) = (45.013 + F64(x) / 8.0, 0.007 + F64(y) / 28.0)
  expect Kind.all.count(kind => surrounds(corners(kind), silica, total_alkalis)) == 1
}
