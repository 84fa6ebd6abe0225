// Where a composition falls on a diagram. Points are in the units of the diagram's viewBox.
import ../rules/composition { Composition }
import ../rules/minerals { Mineral }
import ../rules/naming
import ../rules/oxides { Oxide }
import ./axis { Axis }

pub data Point { x: F64, y: F64 }

// A rectangle with an axis along its bottom, and another up its left side.
pub data Frame { left: F64, top: F64, right: F64, bottom: F64, across: Axis, up: Axis }

pub fn Frame.place(self, across: F64, up: F64) -> Point {
  Point {
    x: @left + @across.fraction(across) * (@right - @left),
    y: @bottom - @up.fraction(up) * (@bottom - @top),
  }
}

// Besides the variation diagrams, there's total alkalis against silica, and the triangle of
// alkalis, iron and magnesium.
pub type Diagram = variation(frame: Frame, across: Oxide, up: Oxide) | tas | afm

// The axes are fitted to the rocks alone, so they stay still while the path moves.
pub fn variation_frame(rocks: [Composition], across: Oxide, up: Oxide) -> Frame {
  Frame {
    left: 28.0,
    top: 4.0,
    right: 216.0,
    bottom: 172.0,
    across: Axis.around(rocks.map(rock => rock.percent(across))),
    up: Axis.around(rocks.map(rock => rock.percent(up))),
  }
}

pub const tas_frame = Frame {
  left: 28.0,
  top: 4.0,
  right: 636.0,
  bottom: 312.0,
  across: Axis(40.0, 78.0, 5.0),
  up: Axis(0.0, 15.0, 2.0),
}

// The three may be in any unit, since only their proportions matter.
pub fn in_triangle(alkalis: F64, iron: F64, magnesium: F64) -> Point {
  total = alkalis + iron + magnesium
  if total == 0.0 { return in_triangle(1.0, 1.0, 1.0) }
  Point { x: 20.0 + 300.0 * (magnesium + iron / 2.0) / total, y: 280.0 - 260.0 * iron / total }
}

pub fn Diagram.place(self, composition: Composition) -> Point {
  @place_by(oxide => composition.percent(oxide))
}

fn Diagram.place_by(self, percent: fn(Oxide) -> F64) -> Point {
  alkalis = percent(:na2o) + percent(:k2o)
  match self {
    :variation(frame, across, up) => frame.place(percent(across), percent(up))
    :tas => tas_frame.place(percent(:sio2), alkalis)
    :afm => in_triangle(alkalis, percent(:feo), percent(:mgo))
  }
}

// Which way the liquid would go if this mineral crystallized alone, in degrees clockwise from the
// right. Returns none if it wouldn't move on this diagram.
pub fn Diagram.heading(self, liquid: Composition, mineral: Mineral) -> F64? {
  // The liquid may have too little of an oxide to take any out. But it's on a straight line from
  // where it would be with some of the mineral mixed in.
  behind = @place_by(oxide => (liquid.percent(oxide) + F64(mineral.content(oxide)) / 100.0) / 2.0)
  here = @place(liquid)
  (right, down) = (here.x - behind.x, here.y - behind.y)
  if right.abs() + down.abs() < 0.000001 { return none }
  down.atan2(right).to_degrees()
}

data Figure { name: Text, percent: F64 }

pub data Label { text: Text, center: Point, degrees: F64 }

// An arrow at a frame's edge that points to a liquid outside it, with each figure that's off its
// axis. The label runs along that edge, where the axes leave a margin around the rocks.
pub data Signpost { tip: Point, degrees: F64, label: Label }

// Returns none if the liquid is on the diagram, as it always is on the triangle.
pub fn Diagram.signpost(self, liquid: Composition) -> Signpost? {
  match self {
    :variation(frame, across, up) => frame.signpost(figure(liquid, [across]), figure(liquid, [up]))
    :tas => tas_frame.signpost(figure(liquid, [:sio2]), figure(liquid, [:na2o, :k2o]))
    :afm => none
  }
}

fn figure(liquid: Composition, oxides: [Oxide]) -> Figure {
  Figure {
    name: oxides.map(oxide => oxide.formula).join(" + "),
    percent: oxides.sum(oxide => liquid.percent(oxide)),
  }
}

// The tip stays this far inside, so that the frame doesn't cut off an arrow near a corner.
const inset = 4.0
const letter_width = 6.0
const label_gap = 10.0

fn Frame.signpost(self, across: Figure, up: Figure) -> Signpost? {
  (right, above) = (@across.side_of(across.percent), @up.side_of(up.percent))
  var figures = List<Figure>()
  if above != 0 { figures.push(up) }
  if right != 0 { figures.push(across) }
  if figures.is_empty() { return none }

  target = @place(across.percent, up.percent)
  tip = Point {
    x: target.x.clamp(@left + inset, @right - inset),
    y: target.y.clamp(@top + inset, @bottom - inset),
  }

  text = figures.map(each => "{each.percent.to_fixed(2)} {each.name}").join(", ")
  label = if above != 0 {
    center = Point { x: beside(tip.x, text, @right), y: tip.y + F64(above) * inset }
    Label { text, center, degrees: 0.0 }
  } else {
    center = Point { x: tip.x - F64(right) * inset, y: beside(tip.y, text, @bottom) }
    Label { text, center, degrees: -90.0 }
  }

  Signpost { tip, degrees: F64(-above).atan2(F64(right)).to_degrees(), label }
}

// Where a label's middle goes along an edge. That's past the tip, if it fits before `end`.
fn beside(tip: F64, text: Str, end: F64) -> F64 {
  half = letter_width * F64(text.char_count()) / 2.0
  if tip + label_gap + 2.0 * half <= end { tip + label_gap + half } else { tip - label_gap - half }
}

// What a rock's tooltip says.
pub fn Diagram.describe(self, name: Str, rock: Composition) -> Text {
  named = "{name}, {naming.name_of(rock)}"
  :variation(_, across, up) = self else return named
  "{named}: {rock.percent(up).to_fixed(2)}% {up.formula}, {rock.percent(across).to_fixed(2)}% {across.formula}"
}

// The path is smooth within a stage, so a line through every few steps is enough.
const steps_per_segment = 8

// A line through some liquids, from the first to the last, as an SVG polyline's points.
pub fn Diagram.line(self, liquids: [Composition]) -> Text {
  var points = List<Point>()
  for at, liquid in liquids {
    if at % steps_per_segment == 0 or at == liquids.size - 1 { points.push(@place(liquid)) }
  }

  outline(points)
}

pub fn outline(points: [Point]) -> Text {
  points.map(point => "{point.x.to_fixed(1)},{point.y.to_fixed(1)}").join(" ")
}
