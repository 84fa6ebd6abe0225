// Least squares with limits, in floating point. It finds how much of each column to take, so that
// their sum is nearest to a target, by the dual method of Goldfarb and Idnani (1983).

pub type Vector = List<F64>

// An answer keeps this limit if `dot(weights, answer) >= least`.
pub data Limit { weights: Vector, least: F64 }

// There may be more columns than rows, and then many answers fit alike. So each unknown has a row
// of its own, which pulls it toward zero this faintly.
const faint_pull = 0.0003

// What's smaller than this, for its size, is taken to be an error of rounding.
const noise = 1.0e-10

// The method ends by itself in far fewer, unless rounding sends it in a circle.
const max_limits_taken = 200

pub type Problem { columns: Basis, unlimited: Vector, least_cost: F64 }

pub fn Problem.new(columns: [Vector], target: [F64]) -> Problem {
  basis = Basis(
    List.filled_by(
      columns.size,
      at => columns[at]
        + List.filled_by(columns.size, row => if row == at { faint_pull } else { 0.0 }),
    )
  )
  (unlimited, rest) = basis.split(target + List.filled(columns.size, 0.0))
  Problem { columns: basis, unlimited, least_cost: dot(rest, rest) }
}

// A limit that the answer is pressed against, and how hard.
data Contact { normal: Vector, force: F64 }

// `cost` is the sum of the squared misses. `shift` is the way from the answer that has no limits,
// along the columns' basis, where its squared length is just what the limits have added to the
// cost.
pub type Solution {
  pub readonly answer: Vector,
  pub readonly cost: F64,
  shift: Vector,
  contacts: List<Contact> = [],
}

pub fn Problem.without_limits(self) -> Solution {
  Solution { answer: @unlimited, cost: @least_cost, shift: List.filled(@unlimited.size, 0.0) }
}

// Goes on from a solution that had fewer limits. `broken_by` gives any limit that an answer breaks.
// Returns none if no answer keeps them all.
pub fn Problem.solve(self, take solution: Solution, broken_by: fn([F64]) -> Limit?) -> Solution? {
  for _ in 0..max_limits_taken {
    limit = broken_by(solution.answer) else return solution
    normal = @columns.recipes.map(recipe => dot(limit.weights, recipe))
    if not solution.press(normal, limit.least - dot(limit.weights, @unlimited)) { return none }
    solution.cost = @least_cost + dot(solution.shift, solution.shift)
    solution.answer = @unlimited
    for at, recipe in @columns.recipes { add(edit solution.answer, solution.shift[at], recipe) }
  }

  none
}

// Slides along the contacts until `dot(normal, shift)` reaches `least`, and lets go of any that
// would have to pull. Returns false if they bar the way.
fn Solution.press(edit self, normal: Vector, least: F64) -> Bool {
  var force = 0.0
  loop {
    (reliefs, way) = Basis(@contacts.map(contact => contact.normal)).split(copy normal)
    var push = F64.infinity(), released: Int? = none
    if dot(way, way) > noise * noise * dot(normal, normal) {
      push = (least - dot(normal, @shift)) / dot(way, way)
    }

    for at, contact in @contacts {
      if reliefs[at] > noise and contact.force / reliefs[at] < push {
        push = contact.force / reliefs[at]
        released = at
      }
    }

    if not push.is_finite() { return false }
    add(edit @shift, push, way)
    force += push
    for at, relief in reliefs { @contacts[at].force -= push * relief }
    _ = @contacts.remove(released else break)
  }

  @contacts.push(Contact { normal, force })
  true
}

// Perpendicular unit vectors that span some independent vectors. Each one's recipe says how much
// of each of those it's made of.
type Basis { units: List<Vector>, recipes: List<Vector> }

fn Basis.new(vectors: [Vector]) -> Basis {
  var basis = Basis { units: [], recipes: [] }
  for vector in vectors {
    (portions, rest) = basis.split(vector)
    length = dot(rest, rest).sqrt()
    var recipe = portions.map(portion => -portion / length)
    recipe.push(1.0 / length)
    basis.units.push(rest.map(each => each / length))
    basis.recipes.push(recipe)
  }

  basis
}

// How much of each of the spanning vectors is in this one, and the part that none of them has.
fn Basis.split(self, take vector: Vector) -> (Vector, Vector) {
  var portions = List.filled(@units.size, 0.0)

  // The second pass takes out what the first left by rounding.
  for _ in 0..2 {
    for at, unit in @units {
      along = dot(unit, vector)
      add(edit vector, -along, unit)
      add(edit portions, along, @recipes[at])
    }
  }

  (portions, vector)
}

// In both of these, the last vector may be the shorter, as if it ended in zeros.
pub fn dot(first: [F64], second: [F64]) -> F64 {
  var sum = 0.0
  for at, each in second { sum += first[at] * each }
  sum
}

fn add(edit sum: Vector, times: F64, vector: [F64]) {
  for at, each in vector { sum[at] += times * each }
}
