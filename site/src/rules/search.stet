// Searches for the shares that end a stage nearest to a rock. goal.stet measures whatever it finds,
// so a slip here could give a poor answer, but not one that breaks a rule.
//
// Each free mineral has a blend, in which it takes all that the held shares leave. If the unknowns
// are the grams of each blend per gram of liquid that's left, then that liquid is linear in them,
// and so is every limit. Least squares then gives the true best, but not in the sliders' tenths,
// and rounding it can be far off when little liquid is left. So the search branches: it takes a
// slider that's between two tenths, and solves again with it limited to either side.
import ./apportion { apportion }
import ./fit { one_tolerance }
import ./goal { Goal, Shot, last_gram }
import ./least_squares { Limit, Problem, Solution, Vector, dot }
import ./melt { Stage, Steps, max_steps, step_mass }
import ./mix { Mix, Share }
import ./oxides { Oxide }

// This keeps a search quick. It's a count and not a time, so that the answer is always the same.
const max_branches = 600

// How far a limit may be broken, or a slider be from a tenth, by rounding in floating point.
const limit_noise = 1.0e-9
const tenth_noise = 0.001

// The limits that have been added on the way to a solution.
data Branch { limits: List<Limit>, solution: Solution }

// The shares that the free minerals have now make no difference to the answer.
pub fn best_shot(goal: Goal, mix: Mix, branch_count: Int = max_branches) -> Shot {
  claim goal.has_shot(result) and goal.is_settled(result)
  claim result.stage.mix.keeps_holds_of(mix)
  claim if mix.is_fixed() {
    every steps: Steps { goal.is_no_closer(Stage { mix, steps }, result) }
  }

  goal.settle(goal.best_amount(best_mix(goal, mix, branch_count)))
}

fn best_mix(goal: Goal, mix: Mix, branch_count: Int) -> Mix {
  claim result.keeps_holds_of(mix) and (result == mix or not mix.is_fixed())

  if mix.is_fixed() { return mix }
  search = Search(goal, mix)
  root = search.solved([], search.problem.without_limits()) else return mix
  var best = goal.best_amount(search.rounded(mix, root.solution.answer).mix)
  var waiting = Heap<Branch>(), next: Branch? = root
  for _ in 0..branch_count {
    branch = next.take() else (waiting.pop(is_cheaper) else break)
    if not might_beat(branch, best) { continue }
    best = goal.closer(best, search.rounded(mix, branch.solution.answer))

    // It follows the better side down to a whole setting, and then takes the best that's waiting.
    var sides = search.either_side(branch.solution.answer)
      .filter_map(limit => search.solved(branch.limits + [limit], branch.solution))
    sides.sort_by(side => -side.solution.cost)
    next = sides.pop()
    for side in take sides { waiting.push(side, is_cheaper) }
  }

  best.stage.mix
}

fn is_cheaper(first: Branch, second: Branch) -> Bool { first.solution.cost < second.solution.cost }

fn might_beat(branch: Branch, best: Shot) -> Bool {
  branch.solution.cost * F64(one_tolerance * one_tolerance) < F64(best.distance)
}

// The liquid weighs `liquid_steps`, and the free shares total `room`. A column says how one blend
// moves each oxide, in tolerances.
type Search {
  liquid_steps: F64,
  room: Int,
  columns: List<Vector>,
  problem: Problem,
  limits: List<Limit> = [],
}

fn Search.new(goal: Goal, mix: Mix) -> Search {
  (held, free) =
    (mix.parts.filter(part => part.is_held), mix.parts.filter(part => not part.is_held))
  room = free.sum(part => Int(part.share))
  mass = F64(goal.liquid.total())
  start = Oxide.all.map(oxide => in_tolerances(F64(goal.liquid.get(oxide)) / mass, oxide))
  columns = free.map(part => Oxide.all.map(oxide => {
    content = room * part.mineral.content(oxide)
      + held.sum(each => each.share * each.mineral.content(oxide))
    start[Int(oxide)] - in_tolerances(F64(content) / F64(step_mass), oxide)
  }))

  target = Oxide.all.map(
    oxide => in_tolerances(goal.rock.percent(oxide) / 100.0, oxide) - start[Int(oxide)]
  )
  var search = Search {
    liquid_steps: mass / F64(step_mass),
    room,
    columns,
    problem: Problem(columns, target),
  }

  // With no crystals there'd be no shares to find, so it takes at least one step. It leaves the
  // last gram, and no share or oxide goes below zero.
  search.limits.push(search.amount_from(1))
  search.limits.push(opposite(search.amount_from((goal.liquid.total() - last_gram) / step_mass)))
  for at in 0..free.size { search.limits.push(search.share_from(at, 0)) }
  for row, amount in start {
    search.limits.push(Limit { weights: columns.map(column => column[row]), least: -amount })
  }

  search
}

fn in_tolerances(fraction: F64, oxide: Oxide) -> F64 {
  fraction * 100.0 / oxide.tolerance_percent()
}

fn Search.amount_from(self, steps: Int) -> Limit {
  Limit { weights: @columns.map(_ => 1.0), least: F64(steps) / (@liquid_steps - F64(steps)) }
}

fn Search.share_from(self, at: Int, share: Int) -> Limit {
  var weights = @columns.map(_ => -F64(share) / F64(@room))
  weights[at] += 1.0
  Limit { weights, least: 0.0 }
}

// This turns "at least" into "at most".
fn opposite(limit: Limit) -> Limit {
  Limit { weights: limit.weights.map(weight => -weight), least: -limit.least }
}

fn Search.solved(self, take limits: List<Limit>, from: Solution) -> Branch? {
  solution = try @problem.solve(
    from,
    answer => most_broken(@limits, answer) else most_broken(limits, answer),
  )
  Branch { limits, solution }
}

fn most_broken(limits: [Limit], answer: [F64]) -> Limit? {
  limit = try limits.min_by(each => dot(each.weights, answer) - each.least)
  if dot(limit.weights, answer) < limit.least - limit_noise { limit } else { none }
}

fn Search.steps(self, answer: [F64]) -> F64 { @liquid_steps * answer.sum() / (1.0 + answer.sum()) }

fn Search.rounded(self, mix: Mix, answer: [F64]) -> Stage {
  total = answer.sum()
  weights = answer.map(each => (each / total * 1.0e6).round().to_int_clamped(0, 1_000_000))
  shares = apportion(@room, weights).map(share => Share(share))
  Stage {
    mix: mix.with_free_shares(shares) else panic("the free shares keep their total"),
    steps: @steps(answer).round().to_int_clamped(0, max_steps),
  }
}

// The two limits that rule out an answer, and no setting in whole tenths. There are none if it's
// such a setting already. The slider whose rounding would move the liquid most goes first.
fn Search.either_side(self, answer: [F64]) -> List<Limit> {
  steps = @steps(answer)
  if off_tenth(steps) > tenth_noise {
    below = steps.floor().to_int_clamped(0, max_steps)
    return [opposite(@amount_from(below)), @amount_from(below + 1)]
  }

  total = answer.sum()
  shares = answer.map(each => each / total * F64(@room))
  uneven = List.filled_by(shares.size, at => at).filter(at => off_tenth(shares[at]) > tenth_noise)
  at = uneven.max_by(each => off_tenth(shares[each]) * dot(@columns[each], @columns[each]).sqrt())
    else return []
  below = shares[at].floor().to_int_clamped(0, @room)
  [opposite(@share_from(at, below)), @share_from(at, below + 1)]
}

fn off_tenth(tenths: F64) -> F64 { (tenths - tenths.round()).abs() }
