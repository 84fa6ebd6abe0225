// Replays the cooling, so that a student can watch the liquid travel along its path.
import ./bench
import ./notebook

// A replay crystallizes twelve grams a second.
const steps_per_millisecond = 0.12

// This is none when the chamber simply shows how the model ends.
var paused_at: Int? = none

pub live last_step = (bench.outcome?.path.size else 1) - 1
pub live step = min(@paused_at else @last_step, @last_step)
pub live is_partway = @step < @last_step
pub live liquid = bench.outcome?.path.get(@step)

pub fn go_to(steps: Int) {
  play.stop()
  @paused_at = steps
}

pub action play() {
  restart if running

  var reached = if @is_partway { F64(@step) } else { 0.0 }
  var last_frame = await Window.next_frame()
  while reached < F64(@last_step) {
    @paused_at = reached.to_int_clamped(0, @last_step)
    now = await Window.next_frame()

    // A hidden tab gets no frames, so a long gap counts as a short one.
    reached += min(now - last_frame, 250.0) * steps_per_millisecond
    last_frame = now
  }

  @paused_at = none
}

// Someone who changes the model wants to see how the new one ends.
task follow_model {
  restart on notebook.working

  play.stop()
  @paused_at = none
}
