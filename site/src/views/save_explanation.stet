// Saves the model that's on the bench as a team's explanation.
import icons { Icon }
import storage
import widgets/dialog
import widgets/toasts
import ../bench
import ../notebook
import ../rules/series { Explanation }
import ../screen
import ./name_field { NameField, name_in }

live last_team = storage.slot("team", Text(""))

pub view SaveButton() {
  var is_open = false

  <button class="primary" disabled={bench.outcome is none} on.click={@is_open = true}>
    <Icon name={icons.flag}/>
    "Save explanation"
  </button>
  if @is_open { <SaveDialog on.close={@is_open = false}/> }
}

view SaveDialog(on.close) {
  var team = @last_team.value
  var idea = ""
  live explanation = explanation_from(@team, @idea)

  fn save() {
    chosen = copy @explanation else return
    is_repeat = notebook.current.has_explanation(chosen)
    notebook.change(it => it.keep(chosen))
    @last_team.set(chosen.team)
    on.close()
    toasts.show(if is_repeat { "That was saved already." } else { "Saved “{chosen.idea}”." })
    screen.show(:teams)
  }

  <dialog.Dialog aria-label="Save explanation" on.close={on.close()}>
    <form on.submit={save()}>
      <h2>"Save this explanation"</h2>
      <NameField label="Your team" text={edit @team} autofocus={@last_team.value.is_empty()}/>
      <NameField
        label="The idea, in a few words"
        text={edit @idea}
        placeholder="Ilmenite joins at the end"
        autofocus={not @last_team.value.is_empty()}
      />
      <footer>
        <button type="button" on.click={on.close()}>"Cancel"</button>
        <button class="primary" disabled={@explanation is none}>"Save"</button>
      </footer>
    </form>
  </dialog.Dialog>
}

fn explanation_from(team: Str, idea: Str) -> Explanation? {
  Explanation { team: try name_in(team), idea: try name_in(idea), model: notebook.working }
}
