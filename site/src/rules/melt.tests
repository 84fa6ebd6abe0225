import ../helpers { basalt, only, two_minerals }
import ./minerals { Mineral }
import ./mix { Share }

const gram = 100_000_000

test "ten grams of olivine take their own oxides out of the liquid" {
  run = crystallize(basalt, [only(:olivine, 100)])
  expect run.stop is none
  expect run.liquid.get(:sio2) == 45 * gram
  expect run.liquid.get(:mgo) == 546 * gram / 100
  expect run.liquid.get(:k2o) == gram / 2
  expect run.liquid.total() == 90 * gram
}

test "an analysis that doesn't total 100% is scaled to a hundred grams" {
  run = crystallize(Amounts { values: [4800, 0, 2400, 0, 2400, 0, 0, 0, 0] }, [])
  expect run.parent.get(:sio2) == 50 * gram and run.parent.get(:mgo) == 25 * gram
  expect run.path() == [run.parent]
}

test "it stops at the last step that the scarcest oxide allows, and later stages don't run" {
  // 10 g of MgO make 22.03 g of this olivine. Its FeO would last for 73 g.
  run = crystallize(basalt, [only(:olivine, 900), only(:quartz, 10)])
  expect run.stop == some(:runs_out(:mgo))
  expect run.layers.map(layer => Int(layer.steps)) == [220]
  expect crystallize(basalt, [only(:olivine, 220)]).stop is none
}

test "an oxide may reach exactly zero" {
  run = crystallize(basalt, [only(:quartz, 490)])
  expect run.stop is none and run.liquid.get(:sio2) == 0
  expect crystallize(basalt, [only(:quartz, 490), only(:quartz, 1)]).stop == some(:runs_out(:sio2))
}

test "the last gram stays liquid" {
  silica = Amounts { values: [10_000, 0, 0, 0, 0, 0, 0, 0, 0] }
  run = crystallize(silica, [only(:quartz, 600), only(:quartz, 600)])
  expect run.stop == some(:nearly_solid) and run.liquid.total() == gram
}

// This takes out one mineral at a time, a step at a time, until an oxide would be negative.
fn slow_path(parent: Amounts, stages: [Stage]) -> List<Amounts> {
  var path: List<Amounts> = [parent]
  for stage in stages {
    for _ in 0..stage.steps {
      var next = path[path.size - 1]
      for part in stage.mix.parts {
        for at, oxide in Oxide.all { next.values[at] -= part.share * part.mineral.content(oxide) }
      }

      if next.values.any(mass => mass < 0) or next.total() < gram { return path }
      path.push(next)
    }
  }

  path
}

test "the path matches a slow model" (drawn: List<(Mineral, Mineral, Share, u8)>) {
  stages =
    drawn.map(((first, second, share, steps)) => two_minerals(first, second, share, Int(steps)))
  run = crystallize(basalt, stages)
  path = run.path()
  expect path == slow_path(run.parent, stages)
  expect path.last() == run.liquid
  expect (run.stop is none) == (path.size - 1 == stages.sum(stage => Int(stage.steps)))
}
