// What the student is pointing at, which every plot then picks out.
import ./bench
import ./rules/composition { Composition }
import ./rules/minerals { Mineral }

pub var rock_name: Text? = none
var mineral_in_stage: (Int, Mineral)? = none

pub fn point_at_rock(name: Text?) { @rock_name = name }

pub fn point_at_mineral(stage: Int, mineral: Mineral) { @mineral_in_stage = (stage, mineral) }

pub fn leave_mineral() { @mineral_in_stage = none }

// A mineral, and the liquid that its stage starts with.
pub data Pull { mineral: Mineral, from: Composition }

pub live pull = find_pull()

fn find_pull() -> Pull? {
  (stage, mineral) = try @mineral_in_stage
  outcome = try bench.outcome
  if (try outcome.run.layers.get(stage)).mix.position_of(mineral) is none { return none }
  Pull { mineral, from: outcome.leg(stage)[0] }
}
