fn solved(columns: [Vector], target: [F64], limits: [Limit]) -> Solution? {
  problem = Problem(columns, target)
  problem.solve(
    problem.without_limits(),
    answer => limits.first_where(limit => dot(limit.weights, answer) < limit.least - 1.0e-7),
  )
}

fn rounded(solution: Solution?) -> Text? {
  found = try solution
  "{found.answer.map(each => (each + 0.0001).to_fixed(2)).join(" ")} costs {found.cost.to_fixed(2)}"
}

const plane: List<Vector> = [[1.0, 0.0, 0.0], [0.0, 1.0, 0.0]]

test "with no limits, it fits a line to three points" {
  expect rounded(solved([[1.0, 1.0, 1.0], [0.0, 1.0, 2.0]], [6.0, 0.0, 0.0], []))
    == "5.00 -3.00 costs 6.00"
}

test "a limit gives the nearest answer that keeps it" {
  at_most_three = Limit { weights: [-1.0, -1.0], least: -3.0 }
  expect rounded(solved(plane, [3.0, 2.0, 1.0], [at_most_three])) == "2.00 1.00 costs 3.00"
}

test "a limit is let go when a later one makes it needless" {
  limits = [Limit { weights: [1.0, 0.0], least: 1.0 }, Limit { weights: [1.0, 1.0], least: 6.0 }]
  expect rounded(solved(plane, [0.0, 0.0, 0.0], limits)) == "3.00 3.00 costs 18.00"
}

test "limits that contradict each other leave no answer" {
  limits = [Limit { weights: [1.0, 1.0], least: 2.0 }, Limit { weights: [-1.0, -1.0], least: -1.0 }]
  expect solved(plane, [0.0, 0.0, 0.0], limits) is none
}

test "columns that are the same share the work" {
  expect rounded(solved([[2.0], [2.0]], [8.0], [])) == "2.00 2.00 costs 0.00"
}

type Small = Int where -5 <= it <= 5

fn floats(numbers: [Small]) -> Vector { numbers.map(number => F64(number)) }

test "no point on a grid that keeps the limits fits better than the answer" (
  rows: [[Small; 3]; 3],
  drawn: [([Small; 2], Small); 4],
) {
  limits = drawn.map(((weights, least)) => Limit { weights: floats(weights), least: F64(least) })
  columns = [0, 1].map(at => rows.map(row => F64(row[at])))
  found = solved(columns, rows.map(row => F64(row[2])), limits)
  for x in -6..=6 {
    for y in -6..=6 {
      if drawn.all(((weights, least)) => weights[0] * x + weights[1] * y >= least) {
        cost = rows.sum(row => (row[0] * x + row[1] * y - row[2]).pow(2))
        expect found is some(solution) and solution.cost <= F64(cost) + 0.0001
      }
    }
  }
}
