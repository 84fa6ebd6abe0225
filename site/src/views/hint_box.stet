// Offers a hint, which lasts until the model or the rocks change.
import icons { Icon }
import ../bench
import ../notebook
import ../rules/hint { Hint }
import ../rules/series { Series }
import ./words { grams, tenths }

data Answer { about: Series, hint: Hint? }

var answer: Answer? = none

action think() {
  skip if running

  // The search takes a moment, so the button is drawn as busy first.
  await sleep(50ms)
  @answer = Answer {
    about: notebook.current,
    hint: hint.best_hint(notebook.rocks, notebook.working),
  }
}

pub view HintButton() {
  <button disabled={bench.fit is none} aria-busy={think.running} on.click={think()}>
    <Icon name={icons.lightbulb}/>"Hint"
  </button>
}

pub view HintBox() {
  <div role="status">
    if @answer is some(found) and found.about == notebook.current {
      <p class="hint">
        if found.hint is some(best) {
          "{advice(best)} That scores {tenths(best.score)}. "
          <button class="link" on.click={notebook.change_model(it => it = copy best.model)}>
            "Try it"
          </button>
        } else {
          "No single nudge helps. Try splitting a stage, or another parent, or ask whether every rock belongs."
        }
      </p>
    }
  </div>
}

fn advice(hint: Hint) -> Text {
  stages = hint.model.stages
  match hint.nudge {
    :slide(:amount(at), change) => "{if change > 0 { "Lengthen" } else { "Shorten" }} stage {at + 1} to {grams(stages[at].steps)}."
    :slide(:share(at, mineral), change) => {
      share = tenths(stages[at].mix.share_of(mineral))
      "{if change > 0 { "Raise" } else { "Lower" }} {mineral.label.lower_ascii()} in stage {at + 1} to {share}%."
    }
    :new_stage(mineral) =>
      "Add a stage with {grams(stages[stages.size - 1].steps)} of {mineral.label.lower_ascii()}."
  }
}
