// How numbers and reasons are put into words.
import ../rules/melt { Stop }

// Steps, shares and scores all count in tenths.
pub type Tenths = Decimal(1)

pub fn tenths(count: Int) -> Text { "{Tenths.units(count)}" }

pub fn grams(steps: Int) -> Text { "{tenths(steps)} g" }

pub fn reason(stop: Stop) -> Text {
  match stop {
    :runs_out(oxide) => "any more would take {oxide.formula} below zero"
    :nearly_solid => "only the last gram of liquid is left"
  }
}
