// Divides a whole number in proportion to some weights, so that rounding loses none of it.

pub fn apportion(total: Int, weights: [Int]) -> List<Int> {
  require total >= 0 and weights.all(weight => weight >= 0) and weights.sum() > 0
  require total <= 10_000_000_000 and weights.sum() <= 100_000_000  // Their product fits an Int.
  claim never panics
  claim result.size == weights.size and result.sum() == total
  claim every at in 0..weights.size { is_fair(result[at], total, weights[at], weights.sum()) }

  // What one portion loses by rounding is carried to the next. Starting with a half rounds the
  // running total to the nearest, and not always down.
  whole = weights.sum()
  var portions = List<Int>(), carry = whole / 2
  for at, weight in weights {
    invariant portions.size == at and 0 <= carry < whole
    invariant portions.sum() * whole + carry == total * weights[..at].sum() + whole / 2

    due = total * weight + carry
    portions.push(due / whole)
    carry = due % whole
  }

  portions
}

// A fair portion is less than one away from its exact value, and no weight gets nothing.
pub spec fn is_fair(portion: Int, total: Int, weight: Int, whole: Int) -> Bool {
  portion >= 0
    and (weight > 0 or portion == 0)
    and -whole < portion * whole - total * weight < whole
}

expect apportion(1000, [1, 1, 1]) == [333, 334, 333]
expect apportion(600, [100, 0, 200]) == [200, 0, 400]
expect apportion(0, [5, 7]) == [0, 0]
