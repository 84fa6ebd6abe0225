import json
import ../helpers { mix_of }

fn gabbro() -> Mix {
  mix_of([(:olivine, 200), (:augite, 300), (:calcic_plagioclase, 500)])
}

fn shares(mix: Mix) -> List<Int> { mix.parts.map(part => Int(part.share)) }

test "the other minerals make up a trade in proportion" {
  var mix = gabbro()
  mix.trade(:olivine, 600)
  expect shares(mix) == [600, 150, 250]
}

test "a held share stays, and limits the trade" {
  var mix = gabbro()
  mix.hold(:augite, true)
  mix.trade(:olivine, 900)
  expect shares(mix) == [700, 300, 0]
}

test "nothing moves when no other mineral can give or take" {
  var mix = gabbro()
  mix.hold(:augite, true)
  mix.hold(:calcic_plagioclase, true)
  mix.trade(:olivine, 0)
  mix.trade(:quartz, 500)
  expect shares(mix) == [200, 300, 500]
}

test "minerals that have nothing take equal portions" {
  var mix = Mix.only(:olivine)
  mix.add(:augite)
  mix.add(:magnetite)
  mix.add(:augite)
  expect shares(mix) == [1000, 0, 0]
  mix.trade(:olivine, 500)
  expect shares(mix) == [500, 250, 250]
}

test "a removed mineral's share goes to the rest, and the last one stays" {
  var mix = gabbro()
  mix.remove(:calcic_plagioclase)
  expect shares(mix) == [400, 600]
  mix.hold(:augite, true)
  mix.remove(:olivine)
  mix.remove(:augite)
  expect mix == Mix.only(:augite)
}

test "removing a mineral that has nothing leaves the locks on" {
  var mix = gabbro()
  for part in copy mix.parts { mix.hold(part.mineral, true) }
  locked = copy mix
  mix.add(:quartz)
  mix.remove(:quartz)
  expect mix == locked
}

test "saved shares are refused unless they total 100%, with each mineral once" {
  saved = json.encode(gabbro())
  expect json.try_decode<Mix>(saved) == gabbro()
  expect json.try_decode<Mix>(saved.replace("500", "501")) is none
  expect json.try_decode<Mix>(saved.replace("augite", "olivine")) is none
  expect json.try_decode<Mix>(`{"parts":[]}`) is none
}

type Change = add(Mineral) | remove(Int) | hold(Int, Bool) | trade(Int, Share)

test "any run of changes keeps the total" (changes: List<Change>) {
  var mix = gabbro()
  for change in changes {
    listed = mix.parts.map(part => part.mineral)
    match change {
      :add(mineral) => mix.add(mineral)
      :remove(pick) => mix.remove(listed[pick.floor_mod(listed.size)])
      :hold(pick, is_held) => mix.hold(listed[pick.floor_mod(listed.size)], is_held)
      :trade(pick, share) => mix.trade(listed[pick.floor_mod(listed.size)], share)
    }

    expect shares(mix).sum() == 1000
  }
}
