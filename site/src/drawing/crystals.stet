// The crystals that pile up on the floor of the drawn magma chamber.
import ../rules/melt { Layer, parent_steps }
import ../rules/minerals { Mineral }
import ../rules/mix { Mix, whole_share }
import ./diagram { Point }

// The chamber holds this many crystals when it's solid, so each stands for half a gram.
const columns = 20
const rows = 10
const steps_per_crystal = parent_steps / (columns * rows)

pub const floor = 196.0
pub const depth = 124.0
const left_wall = 18.0
const width = 244.0

pub data Crystal { key number: Int, mineral: Mineral, at: Point, turn: Int }

// The height of the top of the pile, once this many steps have settled.
pub fn level(steps: Int) -> F64 { floor - depth * F64(steps) / F64(parent_steps) }

// The crystals that have settled after `steps`, from the floor upward.
pub fn pile(layers: [Layer], steps: Int) -> List<Crystal> {
  var crystals = List<Crystal>()
  for number in 0..steps / steps_per_crystal {
    mix = mix_at(layers, number * steps_per_crystal + steps_per_crystal / 2) else break
    crystals.push(Crystal {
      number,
      mineral: pick(mix, number),
      at: spot(number),
      turn: number * 67 % 180,
    })
  }

  crystals
}

// The minerals that are crystallizing as the liquid reaches this step.
pub fn mix_at(layers: [Layer], steps: Int) -> read Mix? {
  var top = 0
  for layer in layers {
    top += layer.steps
    if layer.steps > 0 and steps <= top { return layer.mix }
  }

  none
}

// A stride near the golden ratio spreads even a short run of picks over the shares, and one that
// has no factor in common with the whole visits every part of it.
pub fn pick(mix: Mix, number: Int) -> Mineral {
  var rest = number * 617 % whole_share
  for part in mix.parts {
    if rest < part.share { return part.mineral }
    rest -= part.share
  }

  panic("the shares total one hundred percent")
}

// A row fills in a scattered order, and each crystal is a little off its place.
fn spot(number: Int) -> Point {
  (row, column) = (number / columns, (number * 7 + number / columns * 3) % columns)
  (nudge_x, nudge_y) = (F64(number * 37 % 11) / 20.0, F64(number * 53 % 13) / 30.0)
  Point {
    x: left_wall + (F64(column) + 0.25 + nudge_x) * width / F64(columns),
    y: floor - (F64(row) + 0.3 + nudge_y) * depth / F64(rows),
  }
}

// The outline that a mineral has in a thin section, as an SVG polygon's points.
pub table habit(mineral: Mineral) -> Literal {
  :olivine or :iron_olivine                 => "-7,0 -3.5,-5 3.5,-5 7,0 3.5,5 -3.5,5"
  :augite or :iron_augite or :orthopyroxene => "-6,-3 -3,-5.5 3,-5.5 6,-3 6,3 3,5.5 -3,5.5 -6,3"
  :hornblende                               => "-8.5,0 0,-4.5 8.5,0 0,4.5"
  :calcic_plagioclase or :sodic_plagioclase => "-8.5,-3 7.5,-3 8.5,3 -7.5,3"
  :alkali_feldspar                          => "-7,-4.5 5.5,-4.5 7,4.5 -5.5,4.5"
  :magnetite or :ilmenite                   => "-4.5,-4.5 4.5,-4.5 4.5,4.5 -4.5,4.5"
  :apatite                                  => "-8,-1.8 8,-1.8 8,1.8 -8,1.8"
  :quartz                                   => "-6,0 -3,-5.2 3,-5.2 6,0 3,5.2 -3,5.2"
}

test "picks follow the shares, to within a crystal over two rows" {
  mix = Mix.with_shares([(:olivine, 250), (:quartz, 0), (:augite, 750)]) else panic("that's 100%")
  picks = List.filled_by(1000, number => pick(mix, number))
  expect picks.count(mineral => mineral == :olivine) == 250 and not picks.has(:quartz)
  expect 9 <= picks[..40].count(mineral => mineral == :olivine) <= 11
}
