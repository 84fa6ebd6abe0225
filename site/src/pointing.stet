// What the student is pointing at, which every plot then picks out.
import ./bench
import ./rules/composition { Composition }
import ./rules/minerals { Mineral }

var name_under_pointer: Text? = none
var picked_name = ""
var mineral_in_stage: (Int, Mineral)? = none

// A rock that's chosen by name stays picked out, except while the pointer is on another.
pub live picked = bench.markers.first_where(marker => marker.name == @picked_name)
pub live rock_name = if @name_under_pointer is none { @picked?.name } else { @name_under_pointer }

pub fn pick_rock(name: Text) { @picked_name = name }

pub fn point_at_rock(name: Text?) { @name_under_pointer = name }

pub fn point_at_mineral(stage: Int, mineral: Mineral) { @mineral_in_stage = (stage, mineral) }

pub fn leave_mineral() { @mineral_in_stage = none }

// A mineral, and the liquid that its stage starts with.
pub data Pull { mineral: Mineral, from: Composition }

pub live pull = find_pull()

fn find_pull() -> Pull? {
  (stage, mineral) = try @mineral_in_stage
  outcome = try bench.outcome
  if (try outcome.run.layers.get(stage)).mix.position_of(mineral) is none { return none }
  Pull { mineral, from: outcome.leg(stage)[0] }
}
