// Students crystallize a magma until its leftover liquid matches a series of lavas.
import icons { Icon }
import widgets/shortcuts
import widgets/tabs
import widgets/toasts
import widgets/tooltips
import ./notebook
import ./saved_work
import ./screen { Screen }
import ./views/help { Help, HelpButton }
import ./views/rocks { Rocks }
import ./views/shelf { Shelf, ShelfDialogs }
import ./views/teams { Teams }
import ./views/workbench { Workbench }

type Command = undo | redo

const commands: List<shortcuts.Command<Command>> = [
  shortcuts.Command { id: :undo, label: "Undo", keys: "mod+z" },
  shortcuts.Command { id: :redo, label: "Redo", keys: "mod+shift+z" },
]

view Page() {
  var listener = shortcuts.Listener()
  var shows_help = false

  fn press(key: KeyEvent) {
    match @listener.press(key, commands) else return {
      :undo => notebook.go_back()
      :redo => notebook.go_forward()
    }
  }

  <div class="app" on.keydown={press(event)}>
    <header class="top">
      <h1>"Crystals " <em>"Out of the Melt"</em></h1>
      <tabs.Tabs
        id="screens"
        aria-label="Screens"
        items={Screen.all}
        selected={screen.showing}
        on.select={screen.show(value)}
      >
        view label(each) { {each.label} }
      </tabs.Tabs>
      <div class="shelf-slot"><Shelf/></div>
      <div class="tools">
        <UndoButtons/>
        <HelpButton on.open={@shows_help = true}/>
      </div>
    </header>
    <main>
      if notebook.is_unreadable { <UnreadableWork/> }
      <tabs.Panel id="screens">
        match screen.showing {
          :rocks => <Rocks key={notebook.current.name}/>
          :crystallize => <Workbench/>
          :teams => <Teams key={notebook.current.name}/>
        }
      </tabs.Panel>
    </main>
    if @shows_help { <Help on.close={@shows_help = false}/> }
    <ShelfDialogs/>
    <toasts.ToastList/>
    <tooltips.Tooltips/>
  </div>
}

view UnreadableWork() {
  fn download() {
    text = saved_work.saved_text() else return
    Files.download(Files.from_bytes("unreadable-notebook.json", "application/json", text))
  }

  <div class="alert warning unreadable" role="alert">
    <p>
      "The work that's saved in this browser can't be read, so these are the practice series. Download it before you change anything."
    </p>
    <button on.click={download()}><Icon name={icons.download}/>"Download the saved work"</button>
  </div>
}

view UndoButtons() {
  <button
    class="ghost icon"
    aria-label="Undo"
    data-tip="Undo"
    disabled={not notebook.can_undo}
    on.click={notebook.go_back()}
  >
    <Icon name={icons.undo_2}/>
  </button>
  <button
    class="ghost icon"
    aria-label="Redo"
    data-tip="Redo"
    disabled={not notebook.can_redo}
    on.click={notebook.go_forward()}
  >
    <Icon name={icons.redo_2}/>
  </button>
}
