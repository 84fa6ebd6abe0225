// Offers a hint, which lasts until the model or the rocks change.
import icons { Icon }
import ../bench
import ../notebook
import ../rules/fit { Fit, typical_miss_for }
import ../rules/hint { Hint }
import ../rules/series { Series }
import ./words { grams, tenths }

data Answer { about: Series, hint: Hint? }

var answer: Answer? = none

action think() {
  skip if running

  // The search takes a moment, so the button is drawn as busy first.
  await sleep(50ms)
  @answer = Answer {
    about: notebook.current,
    hint: hint.best_hint(notebook.rocks, notebook.working),
  }
}

pub view HintButton() {
  <button disabled={bench.fit is none} aria-busy={think.running} on.click={think()}>
    <Icon name={icons.lightbulb}/>"Hint"
  </button>
}

pub view HintBox() {
  <div role="status">
    if @answer is some(found) and found.about == notebook.current and bench.fit is some(now) {
      <p class="hint">
        if found.hint is some(best) {
          "{advice(best)} {gain(best, now)} "
          <button class="link" on.click={notebook.change_model(it => it = copy best.model)}>
            "Try it"
          </button>
        } else {
          "No single nudge helps. Try splitting a stage, or another parent, or ask whether every rock belongs."
        }
      </p>
    }
  </div>
}

fn gain(hint: Hint, now: Fit) -> Text {
  if hint.score() > now.score() { return "That scores {tenths(hint.score())}." }
  (before, after) = (typical_miss_for(now.misfit()), typical_miss_for(hint.misfit))
  "That brings the typical miss from {before.to_fixed(1)}× to {after.to_fixed(1)}×."
}

fn advice(hint: Hint) -> Text {
  stages = hint.model.stages
  match hint.nudge {
    :slide(:amount(at), change) => "{if change > 0 { "Lengthen" } else { "Shorten" }} stage {at + 1} to {grams(stages[at].steps)}."
    :slide(:share(at, mineral), change) => {
      share = tenths(stages[at].mix.share_of(mineral))
      "{if change > 0 { "Raise" } else { "Lower" }} {mineral.label.lower_ascii()} in stage {at + 1} to {share}%."
    }
    :new_stage(mineral) =>
      "Add a stage with {grams(stages[stages.size - 1].steps)} of {mineral.label.lower_ascii()}."
  }
}
