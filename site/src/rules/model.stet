// A model is a parent and the stages that it cools through. These are the ways to change one.
import ./melt { Stage, Steps, max_steps }
import ./minerals { Mineral }
import ./mix { Mix, Share, whole_share }

pub const max_stages = 6

pub type Stages = List<Stage> where 1 <= it.size <= max_stages

// The parent is known by its name, so that a model means the same on another team's laptop.
pub data Model { parent: Text, stages: Stages }

const first_steps = 100

pub fn Model.first_try() -> Model {
  Model { parent: "", stages: [Stage { mix: Mix.only(:olivine), steps: first_steps }] }
}

pub type Slider = amount(stage: Int) | share(stage: Int, mineral: Mineral)

// Both kinds of slider count in tenths, of a gram or of a percent.
pub fn Model.slide(edit self, slider: Slider, tenths: Int) {
  claim @parent == old @parent and @stages.size == old @stages.size
  claim every at, before in old @stages {
    match slider {
      :amount(stage) if stage == at => @stages[at]
        == Stage { ..before, steps: tenths.clamp(0, 990) }
      :share(stage, mineral) if stage == at => @stages[at]
        == Stage { ..before, mix: traded(before.mix, mineral, tenths.clamp(0, 1000)) }
      else => @stages[at] == before
    }
  }

  match slider {
    :amount(stage) => @stages[stage].steps = tenths.clamp(0, max_steps)
    :share(stage, mineral) => @stages[stage].mix.trade(mineral, tenths.clamp(0, whole_share))
  }
}

// A claim can't make a call that edits, so it speaks of a trade through this.
pub fn traded(take mix: Mix, mineral: Mineral, wanted: Share) -> Mix {
  mix.trade(mineral, wanted)
  mix
}

pub fn Model.has_room(self) -> Bool { @stages.size < max_stages }

// A new stage carries on with the last one's minerals.
pub fn Model.add_stage(edit self) {
  claim @parent == old @parent and @stages.size == min(old @stages.size + 1, 6)
  claim @stages[..old @stages.size] == old @stages

  if not @has_room() { return }
  @stages.push(Stage { mix: @stages[@stages.size - 1].mix, steps: first_steps })
}

// The halves draw the same path as the whole did, until one of them is changed.
pub fn Model.split_stage(edit self, at: Int) {
  spec before = old @stages
  claim @parent == old @parent
  claim if before.size == 6 {
    @stages == before
  } else {
    @stages == before[..at] + [@stages[at], @stages[at + 1]] + before[at + 1..]
      and @stages[at].mix == before[at].mix
      and @stages[at + 1].mix == before[at].mix
      and @stages[at].steps + @stages[at + 1].steps == before[at].steps
  }

  if not @has_room() { return }
  half = Stage { mix: @stages[at].mix, steps: @stages[at].steps / 2 }
  @stages[at].steps -= half.steps
  @stages.insert(at + 1, half)
}

pub fn Model.remove_stage(edit self, at: Int) {
  claim @parent == old @parent
  claim @stages == if old @stages.size == 1 { old @stages } else { (old @stages).without(at) }

  if @stages.size > 1 { _ = @stages.remove(at) }
}
