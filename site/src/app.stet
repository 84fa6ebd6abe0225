// Students crystallize a magma until its leftover liquid matches a series of lavas.
import icons { Icon }
import widgets/shortcuts
import widgets/tooltips
import ./notebook
import ./views/chamber { Chamber }
import ./views/results { Results }
import ./views/stages { Stages }
import ./views/verdict { Verdict }

type Command = undo | redo

const commands: List<shortcuts.Command<Command>> = [
  shortcuts.Command { id: :undo, label: "Undo", keys: "mod+z" },
  shortcuts.Command { id: :redo, label: "Redo", keys: "mod+shift+z" },
]

view Page() {
  var listener = shortcuts.Listener()

  fn press(key: KeyEvent) {
    match @listener.press(key, commands) else return {
      :undo => notebook.go_back()
      :redo => notebook.go_forward()
    }
  }

  <div class="app" on.keydown={press(event)}>
    <header class="top">
      <h1>"Crystals Out of the Melt"</h1>
      <UndoButtons/>
    </header>
    <main class="bench">
      <Stages/>
      <Results/>
      <aside class="aside">
        <Verdict/>
        <Chamber/>
      </aside>
    </main>
    <tooltips.Tooltips/>
  </div>
}

view UndoButtons() {
  <div class="undo">
    <button
      class="ghost icon"
      aria-label="Undo"
      data-tip="Undo"
      disabled={not notebook.can_undo}
      on.click={notebook.go_back()}
    >
      <Icon name={icons.undo_2}/>
    </button>
    <button
      class="ghost icon"
      aria-label="Redo"
      data-tip="Redo"
      disabled={not notebook.can_redo}
      on.click={notebook.go_forward()}
    >
      <Icon name={icons.redo_2}/>
    </button>
  </div>
}
