import ../helpers { far_series, mix_of, only, strange_rock, test_hill }
import ./minerals { Mineral }
import ./mix { Mix, Share }
import ./oxides { oxide_count }
import ./practice
import ./series { Series }

fn aimed(place: Series, at: Size, name: Str) -> Proposal {
  rock = targets(place.rocks, place.model.parent).first_where(each => each.name == name)
    else panic("it can't be aimed at")
  propose(place.rocks, place.model, at, rock) else panic("the stage isn't reached")
}

test "the targets are the finished rocks besides the parent, ticked or not" {
  var hill = test_hill()
  hill.count_rock("C", false)
  hill.add_blank_rock()
  expect targets(hill.rocks, "b").map(rock => rock.name) == ["A", "C"]
}

test "a stage is aimed from the liquid that the earlier ones leave" {
  var hill = test_hill()
  hill.model.stages[0].steps = 40
  hill.model.add_stage()
  proposal = aimed(hill, 1, "B")
  expect proposal.finding == :worth_trying and proposal.proposed.misfit() == 0
  expect proposal.model.stages.map(stage => Int(stage.steps)) == [40, 160]
  expect proposal.percent_of_liquid().to_fixed(2) == "16.67"
  expect proposal.now.steps == 140
}

test "a stage that stops just where it's closest is still worth shortening" {
  var place = far_series()
  place.model = Model { parent: "T-5", stages: [only(:augite, 500)] }
  proposal = aimed(place, 0, "T-6")
  expect proposal.now == proposal.proposed and proposal.finding == :worth_trying
  expect proposal.outcome.run.stop is none
}

test "minerals that lead away are said to, unless the stage takes none already" {
  var hill = test_hill()
  hill.model.parent = "B"
  expect aimed(hill, 0, "A").finding == :leads_away
  hill.model.stages[0].steps = 0
  expect aimed(hill, 0, "A").finding == :nothing_closer
}

test "if the held shares leave nothing, it finds just the amount" {
  var hill = test_hill()
  for mineral in [Mineral.augite, :quartz] { hill.model.stages[0].mix.add(mineral) }
  hill.model.stages[0].mix.hold(:olivine, true)
  expect aimed(hill, 0, "B").stage() == Stage { ..hill.model.stages[0], steps: 200 }
}

// These lack 0.14% and 0.15% of the K₂O that olivine would leave, so m is just under and over 1.
test "no mineral is named unless m is over 1" {
  var hill = test_hill()
  hill.rocks[2] = Rock { ..hill.rocks[1], name: "C", k2o: 0.60, sio2: 50.15 }
  hill.rocks[1].k2o = 0.61
  hill.rocks[1].sio2 = 50.14
  (near, far) = (aimed(hill, 0, "B"), aimed(hill, 0, "C"))
  expect near.proposed.misfit() < 1_000_000 < far.proposed.misfit()
  expect near.suggestions == [] and far.suggestions.first()?.mineral == some(:alkali_feldspar)
}

data DrawnPart { mineral: Mineral, share: Share, is_held: Bool }
data DrawnStage { first: Mineral, parts: List<DrawnPart>, steps: u8 }

fn DrawnStage.built(self) -> Stage {
  var mix = Mix.only(@first)
  for part in @parts {
    mix.add(part.mineral)
    mix.trade(part.mineral, part.share)
    mix.hold(part.mineral, part.is_held)
  }

  Stage { mix, steps: Int(@steps) }
}

// This crystallizes the whole model, and returns none unless its last stage runs in full.
fn slow_distance(parent: Rock, stages: [Stage], rock: Sample) -> Int? {
  run = melt.crystallize(parent.analysis(), stages)
  if run.stop is not none { return none }
  fit.distance(Composition(run.liquid), rock.composition)
}

// Every move of 0.1 g, or of 0.1% between two free minerals.
fn slow_moves(stage: Stage) -> List<Stage> {
  var moves = [-1, 1].filter_map(by => Stage { ..stage, steps: try Steps.of(stage.steps + by) })
  for from in stage.mix.parts.filter(part => not part.is_held and part.share > 0) {
    for to in stage.mix.parts.filter(part => not part.is_held and part != from) {
      shares = stage.mix.parts.map(part => {
        (
          part.mineral,
          Share(part.share + if part == to { 1 } else if part == from { -1 } else { 0 }),
        )
      })

      moves.push(Stage { ..stage, mix: mix_of(shares) })
    }
  }

  moves
}

fn expect_sound_proposal(parent: Rock, target: Rock, drawn: [DrawnStage; 3], at: Size) {
  rocks = [parent, target]
  model = Model { parent: parent.name, stages: drawn.map(each => each.built()) }
  rock = target.sample() else panic("it's finished")
  proposal = propose(rocks, model, at, rock) else {
    expect slow_distance(parent, model.stages[..at], rock) is none
    return
  }

  earlier = model.stages[..at]
  distance = slow_distance(parent, earlier + [proposal.stage()], rock) else panic("it stops")
  expect proposal.proposed.misfit() == distance / 9
  expect proposal.proposed.misfit() <= proposal.now.misfit()
  expect proposal.model.stages == earlier + [proposal.stage()] + model.stages[at + 1..]
  for row, part in model.stages[at].mix.parts {
    if part.is_held { expect proposal.stage().mix.parts[row] == part }
  }

  for move in slow_moves(proposal.stage()) {
    expect (slow_distance(parent, earlier + [move], rock) else distance) >= distance
  }

  expect propose(rocks, proposal.model, at, rock)?.finding == some(:nothing_closer)
  expect proposal.suggestions == slow_suggestions(rocks, model, proposal)
}

// This asks for the whole proposal with each mineral that the stage lacks.
fn slow_suggestions(rocks: [Rock], model: Model, proposal: Proposal) -> List<Suggestion> {
  best_m = fit.typical_miss_for(proposal.proposed.misfit())
  var found = List<Suggestion>()
  for mineral in Mineral.all {
    if best_m <= 1.0 or proposal.stage().mix.parts.any(part => part.mineral == mineral) { continue }
    wider = propose(rocks, model, proposal.at, proposal.rock, added: [mineral])
      else panic("the stage is reached")
    if fit.typical_miss_for(wider.proposed.misfit()) <= best_m - 0.1 {
      expect wider.finding == :worth_trying
      found.push(Suggestion { mineral, misfit: wider.proposed.misfit() })
    }
  }

  found.sorted_by(each => each.misfit)[..min(3, found.size)].list()
}

test "a proposal runs in full, no small move is closer, and asking again finds nothing more" (
  drawn: [DrawnStage; 3],
  picks: [u8; 3],
) {
  set_time_limit(120s)
  rocks = practice.raven_ridge().rocks + far_series().rocks
  parent = Int(picks[0]) % rocks.size
  target = (parent + 1 + Int(picks[1]) % (rocks.size - 1)) % rocks.size
  expect_sound_proposal(rocks[parent], rocks[target], drawn, Int(picks[2]) % 3)
}

test "that holds between strange rocks too" (
  drawn: [DrawnStage; 3],
  parent: [u8; oxide_count],
  target: [u8; oxide_count],
  at: u8,
) {
  set_time_limit(120s)
  expect_sound_proposal(strange_rock("A", parent), strange_rock("B", target), drawn, Int(at) % 3)
}
