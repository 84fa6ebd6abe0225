import random
import ../helpers { far_series, goal_between, mix_of, strange_rock }
import ./composition { Composition }
import ./melt { Steps }
import ./minerals { Mineral }
import ./oxides { Amounts, oxide_count }
import ./practice

fn m_of(shot: Shot) -> F64 { fit.typical_miss_for(shot.distance / oxide_count) }

fn listing(minerals: [Mineral]) -> Mix {
  var mix = Mix.only(minerals[0])
  for mineral in minerals { mix.add(mineral) }
  mix
}

// The true best m, from every amount and every way to divide what the mix's first two minerals
// have. It works in grams and percents, and rounds nothing.
fn slow_best_m(goal: Goal, mix: Mix) -> F64 {
  grams = Oxide.all.map(oxide => F64(goal.liquid.get(oxide)) / 1.0e8)
  rock = Oxide.all.map(oxide => goal.rock.percent(oxide))
  tolerances = Oxide.all.map(oxide => F64(oxide.tolerance) / 100.0)
  var shares = mix.parts.map(part => Int(part.share)), least = F64.infinity()
  (room, liquid) = (shares[0] + shares[1], grams.sum())
  for first in 0..=room {
    shares[0] = first
    shares[1] = room - first
    var crystal = [0.0; 9]
    for at, part in mix.parts {
      for row, oxide in Oxide.all {
        crystal[row] += F64(shares[at] * part.mineral.content(oxide)) / 1.0e7
      }
    }

    for tenths in 0..=990 {
      taken = F64(tenths) / 10.0
      var squares = 0.0, runs = liquid - taken > 0.999
      for row in 0..9 {
        left = grams[row] - taken * crystal[row]
        miss = (left / (liquid - taken) * 100.0 - rock[row]) / tolerances[row]
        squares += miss * miss
        runs = runs and left > -1.0e-10
      }

      if not runs { break }
      least = min(least, squares)
    }
  }

  (least / 9.0).sqrt()
}

fn shuffled_minerals(edit rng: random.Rng) -> List<Mineral> {
  var minerals = Mineral.all.list()
  rng.shuffle(edit minerals)
  minerals
}

test "with two free minerals, m is within 0.01 of the best of all settings" {
  set_time_limit(120s)
  var rng = random.new(each(0..60))
  rocks = if rng.below(2) == 0 { far_series().rocks } else { practice.raven_ridge().rocks }
  parent = rng.below(rocks.size - 1)
  goal = goal_between(rocks[parent], rocks[parent + 1 + rng.below(rocks.size - parent - 1)])
  minerals = shuffled_minerals(edit rng)
  var mix = listing(minerals[..2 + rng.below(3)])
  for part in copy mix.parts[2..] {
    mix.trade(part.mineral, Share(rng.below(400)))
    mix.hold(part.mineral, true)
  }

  expect m_of(best_shot(goal, mix)).is_near(slow_best_m(goal, mix), 0.01)
}

test "that holds between strange rocks too, where oxides run out" (
  parent: [u8; oxide_count],
  target: [u8; oxide_count],
  first: Mineral,
  offset: u8,
) {
  set_time_limit(120s)
  goal = goal_between(strange_rock("A", parent), strange_rock("B", target))
  mix = listing([first, Mineral.all[(Int(first) + 1 + Int(offset) % 12) % 13]])
  expect m_of(best_shot(goal, mix)).is_near(slow_best_m(goal, mix), 0.01)
}

// The rock is made by a stage, so the true best m is zero.
test "with any number of minerals, a rock that a stage can reach is found to within 0.05" {
  set_time_limit(120s)
  var rng = random.new(each(0..60))
  minerals = shuffled_minerals(edit rng)[..2 + rng.below(12)].list()
  shares = apportion(
    1000,
    minerals.map(mineral => 1 + rng.below(if mineral is :apatite { 2 } else { 200 })),
  )
  mix = mix_of(List.filled_by(minerals.size, at => (minerals[at], Share(shares[at]))))
  run = melt.crystallize(far_series().rocks[0].analysis(), [Stage { mix, steps: rng.below(991) }])
  goal = Goal { liquid: run.parent, rock: Composition(run.liquid) }
  expect m_of(best_shot(goal, listing(minerals))) <= 0.05
}

test "when little liquid is left, branching does far better than rounding" {
  rocks = far_series().rocks
  (goal, mix) = (goal_between(rocks[0], rocks[4]), listing(Mineral.all))
  expect m_of(best_shot(goal, mix, branch_count: 0)) > 0.7
  expect m_of(best_shot(goal, mix)) < 0.2
}

test "a liquid that's down to its last gram gets no crystals" {
  liquid = Amounts { values: [last_gram, 0, 0, 0, 0, 0, 0, 0, 0] }
  goal = Goal { ..goal_between(far_series().rocks[0], far_series().rocks[1]), liquid }
  expect best_shot(goal, listing([:quartz, :olivine])).stage.steps == 0
}
