// An axis that has room for all of its values, with ticks at round numbers.

pub type Axis { pub readonly low: F64, pub readonly high: F64, tick_gap: F64 }

const tick_gaps = [0.05, 0.1, 0.2, 0.5, 1.0, 2.0, 5.0, 10.0, 20.0]
const most_gaps = 5.0

pub fn Axis.new(low: F64, high: F64, tick_gap: F64) -> Axis { Axis { low, high, tick_gap } }

// The values are weight percents, so the axis never starts below zero.
pub fn Axis.around(values: [F64]) -> Axis {
  least = values.min() else 0.0
  most = values.max() else 0.0
  margin = max((most - least) * 0.14, 0.05)
  (low, high) = (max(least - margin, 0.0), most + margin)
  tick_gap = tick_gaps.first_where(gap => high - low <= gap * most_gaps) else 25.0
  Axis { low, high, tick_gap }
}

// How far along the axis a value lies, from 0 at its low end to 1 at its high end.
pub fn Axis.fraction(self, value: F64) -> F64 { (value - @low) / (@high - @low) }

// This is 1 for a value beyond the high end, -1 for one beyond the low end, and otherwise 0.
pub fn Axis.side_of(self, value: F64) -> Int {
  if value > @high { 1 } else if value < @low { -1 } else { 0 }
}

pub data Tick { key label: Text, value: F64 }

pub fn Axis.ticks(self) -> List<Tick> {
  places = if @tick_gap >= 1.0 { 0 } else if @tick_gap >= 0.1 { 1 } else { 2 }
  var ticks = List<Tick>(), count = (@low / @tick_gap).ceil()
  while count * @tick_gap <= @high {
    value = count * @tick_gap
    ticks.push(Tick { label: value.to_fixed(places), value })
    count += 1.0
  }

  ticks
}

fn labels_around(values: [F64]) -> Text {
  Axis.around(values).ticks().map(tick => tick.label).join(" ")
}

expect labels_around([49.6, 59.7, 52.0]) == "50 55 60"
expect labels_around([0.15, 0.6]) == "0.2 0.4 0.6"
expect labels_around([0.0]) == "0.00 0.05"

test "every value is on its axis, which has a few ticks" (first: u16, second: u16) {
  values = [F64(first % 10_001) / 100.0, F64(second % 10_001) / 100.0]
  axis = Axis.around(values)
  expect values.all(value => 0.0 <= axis.fraction(value) < 1.0)
  expect 2 <= axis.ticks().size <= 6
}
