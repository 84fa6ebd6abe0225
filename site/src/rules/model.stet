// A model is a parent and the stages that it cools through. These are the ways to change one.
import ./melt { Stage, Steps, max_steps }
import ./minerals { Mineral }
import ./mix { Mix, Share, whole_share }

pub const max_stages = 6

pub type Stages = List<Stage> where 1 <= it.size <= max_stages

// The parent is known by its name, so that a model means the same on another team's laptop.
pub data Model { parent: Text, stages: Stages }

const first_steps = 100

pub fn Model.first_try() -> Model {
  Model { parent: "", stages: [Stage { mix: Mix.only(:olivine), steps: first_steps }] }
}

pub type Slider = amount(stage: Int) | share(stage: Int, mineral: Mineral)

// Both kinds of slider count in tenths, of a gram or of a percent.
pub fn Model.slide(edit self, slider: Slider, tenths: Int) {
  match slider {
    :amount(stage) => @stages[stage].steps = tenths.clamp(0, max_steps)
    :share(stage, mineral) => @stages[stage].mix.trade(mineral, tenths.clamp(0, whole_share))
  }
}

pub fn Model.has_room(self) -> Bool { @stages.size < max_stages }

// A new stage carries on with the last one's minerals.
pub fn Model.add_stage(edit self) {
  if not @has_room() { return }
  @stages.push(Stage { mix: @stages[@stages.size - 1].mix, steps: first_steps })
}

// The halves draw the same path as the whole did, until one of them is changed.
pub fn Model.split_stage(edit self, at: Int) {
  if not @has_room() { return }
  half = Stage { mix: @stages[at].mix, steps: @stages[at].steps / 2 }
  @stages[at].steps -= half.steps
  @stages.insert(at + 1, half)
}

pub fn Model.remove_stage(edit self, at: Int) {
  if @stages.size > 1 { _ = @stages.remove(at) }
}

test "a split loses no crystals, and there are always from one to six stages" {
  var model = Model.first_try()
  model.slide(:amount(0), 101)
  model.remove_stage(0)
  model.split_stage(0)
  for _ in 0..9 { model.add_stage() }
  model.split_stage(0)
  expect model.stages.map(stage => Int(stage.steps)) == [51, 50, 100, 100, 100, 100]
}
