// The menu that chooses a series of lavas, or starts, renames or deletes one.
import icons { Icon }
import widgets/dialog
import widgets/menus
import ../notebook
import ../rules/rock { Name, is_same_name }
import ../screen
import ./name_field { NameField, name_in }

type Question = new_series | new_name

var asking: Question? = none

pub view Shelf() {
  <menus.Menu class="shelf" aria-label="Series: {notebook.current.name}">
    view label() {
      <Icon name={icons.mountain}/>
      <span class="name">{notebook.current.name}</span>
      <Icon name={icons.chevron_down}/>
    }
    for at, name in notebook.series_names key at {
      <menus.RadioItem checked={name == notebook.current.name} on.click={notebook.open(name)}>
        {name}
      </menus.RadioItem>
    }
    <hr/>
    <menus.MenuItem on.click={@asking = :new_series}>"Start your own series…"</menus.MenuItem>
    <menus.MenuItem on.click={@asking = :new_name}>"Rename this series…"</menus.MenuItem>
    <menus.MenuItem disabled={notebook.series_names.size == 1} on.click={ask_to_delete()}>
      "Delete this series…"
    </menus.MenuItem>
  </menus.Menu>
}

action ask_to_delete() {
  skip if running

  name = copy notebook.current.name
  detail = "Its rocks and its saved explanations go with it."
  if await dialog.confirm(
    "Delete {name}?",
    detail: detail,
    accept: "Delete",
    is_destructive: true,
  ) {
    notebook.delete_series(name)
  }
}

pub view ShelfDialogs() {
  if @asking is some(question) { <NameDialog question={question}/> }
  <dialog.ConfirmDialog/>
}

view NameDialog(question: Question) {
  var typed = if question == :new_name { Text(notebook.current.name) } else { "" }
  live title = if question == :new_name { "Rename this series" } else { "Start your own series" }
  live is_taken = notebook.series_names.any(
    name => is_same_name(name, @typed)
      and (question == :new_series or name != notebook.current.name)
  )

  fn finish(name: Name) {
    @asking = none
    match question {
      :new_name => notebook.change(it => it.name = copy name)
      :new_series => {
        notebook.start_series(name)
        screen.show(:rocks)
      }
    }
  }

  <dialog.Dialog aria-label={@title} on.close={@asking = none}>
    <form on.submit={if name_in(@typed) is some(name) and not @is_taken { finish(name) }}>
      <h2>{@title}</h2>
      <NameField label="Where are the lavas from?" text={edit @typed} autofocus/>
      if @is_taken {
        <p class="danger" role="alert">"You already have a series with that name."</p>
      }
      <footer>
        <button type="button" on.click={@asking = none}>"Cancel"</button>
        <button class="primary" disabled={name_in(@typed) is none or @is_taken}>
          if question == :new_name { "Rename" } else { "Start" }
        </button>
      </footer>
    </form>
  </dialog.Dialog>
}
