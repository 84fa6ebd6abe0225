// The shares of the minerals that crystallize together in one stage.
import json { Json }
import ./apportion { apportion, is_fair }
import ./minerals { Mineral, whole_recipe }
import ./oxides { Oxide }

// Shares are in tenths of a percent, so this is one hundred percent.
pub const whole_share = 1000

pub type Share = Int where 0 <= it <= whole_share

// A share that's held stays as it is while the others are traded.
pub data Part { key mineral: Mineral, share: Share, is_held: Bool = false }

pub type Mix { pub readonly parts: List<Part> }
  // The shares total exactly one hundred percent, and no mineral is listed twice.
  claim @parts.sum(part => part.share) == whole_share
  claim are_distinct(@parts)

pub Mix is Json

fn are_distinct(parts: [Part]) -> Bool {
  claim result == every later in 0..parts.size {
    every earlier in 0..later { parts[earlier].mineral != parts[later].mineral }
  }

  for later, part in parts {
    if parts[..later].any(earlier => earlier.mineral == part.mineral) { return false }
  }

  true
}

pub fn Mix.only(mineral: Mineral) -> Mix { Mix { parts: [Part { mineral, share: whole_share }] } }

// Returns none unless the shares total one hundred percent, with each mineral listed once.
pub fn Mix.with_shares(shares: [(Mineral, Share)]) -> Mix? {
  parts = shares.map(((mineral, share)) => Part { mineral, share })
  if parts.sum(part => part.share) != whole_share or not are_distinct(parts) { return none }
  Mix { parts }
}

pub fn Mix.position_of(self, mineral: Mineral) -> Int? {
  @parts.find_where(part => part.mineral == mineral)
}

pub fn Mix.share_of(self, mineral: Mineral) -> Share {
  claim every part in @parts { part.mineral != mineral or result == part.share }
  claim result == 0 or @parts.any(part => part.mineral == mineral)

  @parts.first_where(part => part.mineral == mineral)?.share else 0
}

// How much of the crystals is this oxide, out of `whole_share * whole_recipe`.
pub fn Mix.content(self, oxide: Oxide) -> Int {
  claim result == content_of(@parts, oxide)
  claim 0 <= result <= whole_share * whole_recipe

  proof content_is_bounded(@parts, oxide)
  @parts.sum(part => part.share * part.mineral.content(oxide))
}

spec fn content_of(parts: [Part], oxide: Oxide) -> Int {
  parts.sum(part => part.share * part.mineral.content(oxide))
}

proof fn content_is_bounded(parts: [Part], oxide: Oxide) {
  claim 0 <= content_of(parts, oxide) <= parts.sum(part => part.share) * whole_recipe

  if parts.size > 0 { content_is_bounded(parts[1..], oxide) }
}

// A gram of any mix takes exactly a gram out of the liquid.
pub proof fn oxides_make_up_the_mix(mix: Mix) {
  claim Oxide.all.sum(oxide => mix.content(oxide)) == whole_share * whole_recipe

  oxides_make_up_the_parts(mix.parts)
}

proof fn oxides_make_up_the_parts(parts: [Part]) {
  claim Oxide.all.sum(oxide => content_of(parts, oxide))
    == parts.sum(part => part.share) * whole_recipe

  if parts.is_empty() { return }
  (first, rest) = (parts[0], parts[1..])
  oxides_make_up_the_parts(rest)
  prove every oxide: Oxide {
    content_of(parts, oxide) == first.share * first.mineral.content(oxide) + content_of(rest, oxide)
  }

  prove Oxide.all.sum(oxide => first.mineral.content(oxide)) == whole_recipe
  proof sum_scaled(
    Oxide.all,
    first.share,
    oxide => first.mineral.content(oxide),
    oxide => first.share * first.mineral.content(oxide),
  )
}

// Going through all the minerals finds each share once.
pub proof fn minerals_make_up_the_mix(mix: Mix, weight: pure fn(Mineral) -> Int) {
  claim Mineral.all.sum(mineral => mix.share_of(mineral) * weight(mineral))
    == mix.parts.sum(part => part.share * weight(part.mineral))

  prove every mineral: Mineral { mix.share_of(mineral) == listed_share(mix.parts, mineral) }

  minerals_make_up_the_parts(mix.parts, weight)
}

spec fn listed_share(parts: [Part], mineral: Mineral) -> Int {
  parts.sum(part => if part.mineral == mineral { Int(part.share) } else { 0 })
}

proof fn minerals_make_up_the_parts(parts: [Part], weight: pure fn(Mineral) -> Int) {
  claim Mineral.all.sum(mineral => listed_share(parts, mineral) * weight(mineral))
    == parts.sum(part => part.share * weight(part.mineral))

  sum_by_rows_or_columns(
    parts,
    Mineral.all,
    (part, mineral) => if part.mineral == mineral { part.share * weight(mineral) } else { 0 },
    part => part.share * weight(part.mineral),
    mineral => listed_share(parts, mineral) * weight(mineral),
  )
}

// Whether this part gives or takes when the other mineral's share is moved.
fn Part.trades_with(self, moved: Mineral) -> Bool { @mineral != moved and not @is_held }

pub fn Mix.can_trade(self, mineral: Mineral) -> Bool {
  // Only holding every other share can stop a trade.
  claim if @parts.any(part => part.mineral == mineral) and not result {
    every part in @parts { part.mineral == mineral or part.is_held }
  }

  @parts.any(part => part.mineral == mineral) and @parts.any(part => part.trades_with(mineral))
}

// What this part keeps back when the other mineral's share is moved.
fn Part.kept_share(self, moved: Mineral) -> Int {
  if @mineral != moved and @is_held { @share } else { 0 }
}

// The most that a mineral can have, which is all that the other held shares leave.
pub fn Mix.room_for(self, mineral: Mineral) -> Int {
  claim result == @parts.sum(part => if part.is_held and part.mineral != mineral {
    0
  } else {
    Int(part.share)
  })

  whole_share - @parts.sum(part => part.kept_share(mineral))
}

// Moves one mineral's share as near to `wanted` as the held shares allow. The minerals that aren't
// held make up the difference, in proportion to what they have.
pub fn Mix.trade(edit self, mineral: Mineral, wanted: Share) {
  claim @parts.size == old @parts.size
  claim every at, before in old @parts {
    @parts[at].mineral == before.mineral and @parts[at].is_held == before.is_held
  }

  claim every at, before in old @parts {
    if before.is_held and before.mineral != mineral { @parts[at].share == before.share }
  }

  claim every part in @parts {
    if part.mineral == mineral and old @can_trade(mineral) {
      part.share == min(wanted, old @room_for(mineral))
    }
  }

  claim if not old @can_trade(mineral) { identical(self, old self) }

  // The partners keep their proportions, to within a tenth of a percent.
  spec had = old @parts.sum(part => free_share(part, mineral))
  spec left = old @room_for(mineral) - min(wanted, old @room_for(mineral))
  claim every at, before in old @parts {
    if old @can_trade(mineral) and had > 0 and not before.is_held and before.mineral != mineral {
      is_fair(@parts[at].share, left, before.share, had)
    }
  }

  moved = @position_of(mineral) else return
  if not @can_trade(mineral) { return }
  room = @room_for(mineral)
  share = min(wanted, room)
  var parts = share_out(@parts, mineral, room - share)
  parts[moved].share = share
  @parts = parts
}

spec fn free_share(part: Part, moved: Mineral) -> Int {
  if part.is_held or part.mineral == moved { 0 } else { part.share }
}

// Divides `rest` among the partners in a trade, and leaves the mineral that's moved with nothing.
fn share_out(parts: [Part], moved: Mineral, rest: Int) -> List<Part> {
  spec had = parts.sum(part => free_share(part, moved))
  claim every at, part in parts {
    if had > 0 and part.trades_with(moved) { is_fair(result[at].share, rest, part.share, had) }
  }

  portions = apportion(rest, trading_weights(parts, moved))
  var shared = List<Part>()
  for at, part in parts {
    invariant shared.size == at

    // The portions and the held shares make up the total.
    invariant shared.sum(done => done.share)
      == portions[..at].sum() + parts[..at].sum(done => done.kept_share(moved))
    invariant every done in 0..at {
      shared[done] == Part { ..parts[done], share: shared[done].share }
        and shared[done].share == parts[done].kept_share(moved) + portions[done]
    }

    shared.push(Part { ..part, share: part.kept_share(moved) + portions[at] })
  }

  shared
}

// If the partners in a trade all have nothing, they take equal portions.
fn trading_weights(parts: [Part], moved: Mineral) -> List<Int> {
  spec had = parts.sum(part => free_share(part, moved))
  claim if had > 0 {
    result == parts.map(part => free_share(part, moved)) and result.sum() == had
  }

  have_some = parts.any(part => part.trades_with(moved) and part.share > 0)
  parts.map(part => if not part.trades_with(moved) {
    0
  } else if have_some {
    Int(part.share)
  } else {
    1
  })
}

// A mineral joins with no share, so that adding it doesn't move the liquid.
pub fn Mix.add(edit self, mineral: Mineral) {
  claim if old @parts.any(part => part.mineral == mineral) {
    @parts == old @parts
  } else {
    @parts == old @parts + [Part { mineral, share: 0, is_held: false }]
  }

  if @position_of(mineral) is none { @parts.push(Part { mineral, share: 0 }) }
}

// Returns the mix with each of these minerals added, if it lacks them.
pub fn Mix.joined_by(self, minerals: [Mineral]) -> Mix {
  claim result.parts.size >= @parts.size and result.parts[..@parts.size] == @parts
  claim every at in @parts.size..result.parts.size {
    part = result.parts[at]
    minerals.has(part.mineral) and part.share == 0 and not part.is_held
  }

  claim every mineral in minerals { result.parts.any(part => part.mineral == mineral) }
  claim every oxide: Oxide { result.content(oxide) == @content(oxide) }

  var mix = self
  for mineral in minerals { mix.add(mineral) }
  mix
}

// The other minerals take over its share. If it has any and they're all held, they're released to
// do so. The last mineral can't be removed.
pub fn Mix.remove(edit self, mineral: Mineral) {
  claim if old @parts.size > 1 { @parts.all(part => part.mineral != mineral) }
  claim every before in old @parts {
    before.mineral == mineral or @parts.any(part => part.mineral == before.mineral)
  }

  // A held share stays held, unless there's a share to take over and no mineral is free to.
  claim every before in old @parts {
    if before.is_held
        and before.mineral != mineral
        and (old @can_trade(mineral) or old @share_of(mineral) == 0) {
      @parts.has(before)
    }
  }

  at = @position_of(mineral) else return
  if @parts.size == 1 { return }
  if @parts[at].share > 0 and not @can_trade(mineral) {
    for edit part in @parts { part.is_held = false }
  }

  @trade(mineral, 0)
  _ = @parts.remove(at)
}

pub fn Mix.hold(edit self, mineral: Mineral, is_held: Bool) {
  claim @parts.size == old @parts.size
  claim every at, before in old @parts {
    @parts[at] == if before.mineral == mineral { Part { ..before, is_held } } else { before }
  }

  at = @position_of(mineral) else return
  @parts[at].is_held = is_held
}

// No share can move, since there aren't two free minerals, or the held ones have it all.
pub fn Mix.is_fixed(self) -> Bool {
  claim result == every from in 0..@parts.size {
    every to in 0..@parts.size { @shifted(from, to) is none }
  }

  not @parts.any(part => not part.is_held and part.share > 0 and @can_trade(part.mineral))
}

// The same minerals and locks, with every held share as it was.
pub spec fn Mix.keeps_holds_of(self, before: Mix) -> Bool {
  @parts.size == before.parts.size and every at, part in before.parts {
    @parts[at].mineral == part.mineral
      and @parts[at].is_held == part.is_held
      and (not part.is_held or @parts[at].share == part.share)
  }
}

// Moves a tenth of a percent from the part at one position to another. Returns none unless both
// are free, and the first has that much.
pub fn Mix.shifted(self, from: Int, to: Int) -> Mix? {
  require 0 <= from < @parts.size and 0 <= to < @parts.size
  claim (result is not none)
    == (from != to
      and not @parts[from].is_held
      and not @parts[to].is_held
      and @parts[from].share > 0)
  claim if result is some(mix) {
    mix.keeps_holds_of(self) and every at, part in @parts {
      mix.parts[at].share == part.share + if at == to { 1 } else if at == from { -1 } else { 0 }
    }
  }

  if from == to or @parts[from].is_held or @parts[to].is_held or @parts[from].share == 0 {
    return none
  }

  var parts = copy @parts
  parts[from].share -= 1
  parts[to].share += 1
  Mix { parts }
}

// Gives the minerals that aren't held these shares, in order. Returns none unless the mix then
// totals one hundred percent.
pub fn Mix.with_free_shares(self, shares: [Share]) -> Mix? {
  require shares.size == @parts.count(part => not part.is_held)
  claim if result is some(mix) { mix.keeps_holds_of(self) }

  var parts = copy @parts, given = 0
  for edit part in parts {
    if not part.is_held {
      part.share = shares[given]
      given += 1
    }
  }

  if parts.sum(part => part.share) != whole_share { return none }
  Mix { parts }
}
