// How numbers and reasons are put into words.
import ../rules/melt { Stop }

// Steps, shares and scores all count in tenths.
pub type Tenths = Decimal(1)

pub fn tenths(count: Int) -> Text { "{Tenths.units(count)}" }

pub fn grams(steps: Int) -> Text { "{tenths(steps)} g" }

pub fn reason(stop: Stop) -> Text {
  match stop {
    :runs_out(oxide) => "any more would take {oxide.formula} below zero"
    :nearly_solid => "only the last gram of liquid is left"
  }
}

// A difference that rounds to nothing has no sign.
pub fn signed(difference: F64) -> Text {
  size = difference.abs().to_fixed(2)
  if size == "0.00" { size } else if difference > 0.0 { "+{size}" } else { "−{size}" }
}

expect [signed(0.256), signed(-1.5), signed(-0.004)] == ["+0.26", "−1.50", "0.00"]
