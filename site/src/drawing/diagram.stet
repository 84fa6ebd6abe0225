// Where a composition falls on a diagram. Points are in the units of the diagram's viewBox.
import ../rules/composition { Composition }
import ../rules/oxides { Oxide }
import ./axis { Axis }

pub data Point { x: F64, y: F64 }

// A rectangle with an axis along its bottom, and another up its left side.
pub data Frame { left: F64, top: F64, right: F64, bottom: F64, across: Axis, up: Axis }

pub fn Frame.place(self, across: F64, up: F64) -> Point {
  Point {
    x: @left + @across.fraction(across) * (@right - @left),
    y: @bottom - @up.fraction(up) * (@bottom - @top),
  }
}

pub type Diagram = variation(frame: Frame, across: Oxide, up: Oxide)

// The axes are fitted to the rocks alone, so they stay still while the path moves.
pub fn variation_frame(rocks: [Composition], across: Oxide, up: Oxide) -> Frame {
  Frame {
    left: 28.0,
    top: 4.0,
    right: 216.0,
    bottom: 172.0,
    across: Axis.around(rocks.map(rock => rock.percent(across))),
    up: Axis.around(rocks.map(rock => rock.percent(up))),
  }
}

pub fn Diagram.place(self, composition: Composition) -> Point {
  match self {
    :variation(frame, across, up) =>
      frame.place(composition.percent(across), composition.percent(up))
  }
}

// The path is smooth within a stage, so a line through every few steps is enough.
const steps_per_segment = 8

// A line through some liquids, from the first to the last, as an SVG polyline's points.
pub fn Diagram.line(self, liquids: [Composition]) -> Text {
  var points = List<Point>()
  for at, liquid in liquids {
    if at % steps_per_segment == 0 or at == liquids.size - 1 { points.push(@place(liquid)) }
  }

  outline(points)
}

pub fn outline(points: [Point]) -> Text {
  points.map(point => "{point.x.to_fixed(1)},{point.y.to_fixed(1)}").join(" ")
}
