// Everything that the students have entered, which is saved in the browser and can be undone.
import json { Json }
import storage
import extra/undo
import ./rules/handout { Handout }
import ./rules/model { Model, Slider }
import ./rules/practice
import ./rules/rock { Name }
import ./rules/series { Series }

// `open` is the series that was used last, in any tab.
data Notebook { shelf: List<Series>, open: Int } where 0 <= open < shelf.size

Notebook is Json

// A series that another tab has renamed isn't found, but it's the one that was used last.
fn Notebook.position_of(self, name: Str) -> Int {
  @shelf.find_where(series => series.name == name) else @open
}

fn Notebook.last_used(self) -> Text { @shelf[@open].name }

// A run of moves of one slider. Each move starts again from `before`, so rounding doesn't build up,
// and the other minerals get their proportions back after being squeezed to nothing.
data Slide { slider: Slider, before: Notebook }

const storage_key = "notebook"

live store = storage.slot(
  storage_key,
  Notebook { shelf: practice.all(), open: 0 },
  on.outside_change: hear_other_tab(),
)

// While the saved work can't be read, the series that was used last is saved apart from it.
live looked_at = storage.slot<Text>("looked-at", "")

// Each tab has its own open series.
var open_name = if @store.is_unreadable { @looked_at.value } else { @store.value.last_used() }
live position = @store.value.position_of(@open_name)

// Which series is open isn't kept here, since opening one isn't a step to undo.
var history = undo.History<List<Series>>.new(200)
var sliding: Slide? = none

pub live is_unreadable = @store.is_unreadable
pub live current = @store.value.shelf[@position]
pub live series_names = @store.value.shelf.map(series => series.name)
pub live rocks = @current.rocks
pub live working = @current.model

live has_slid = @sliding is some(slide) and slide.before.shelf != @store.value.shelf
pub live can_undo = @has_slid or @history.can_undo()
pub live can_redo = not @has_slid and @history.can_redo()

pub fn saved_text() -> Text? { Storage.get(:local, storage_key) }

fn change_notebook<E>(make_change: pure fn(edit Notebook) fails E) fails E {
  finish_sliding()
  (before, name) = (copy @store.value.shelf, copy @open_name)

  // Only a real change is saved over work that can't be read.
  if @store.is_unreadable {
    var tried = Notebook { shelf: before, open: @position }
    make_change(edit tried)
    if tried.shelf == before {
      @open_name = tried.last_used()
      @looked_at.set(@open_name)
      return
    }
  }

  @store.change(notebook => {
    notebook.open = notebook.position_of(name)
    make_change(edit notebook)
  })

  @open_name = @store.value.last_used()
  if @store.value.shelf != before { @history.record(before) }
}

pub fn change<E>(make_change: pure fn(edit Series) fails E) fails E {
  change_notebook(notebook => make_change(edit notebook.shelf[notebook.open]))
}

pub fn change_model(make_change: pure fn(edit Model)) { change(it => make_change(edit it.model)) }

pub fn open(name: Str) {
  change_notebook(notebook => notebook.open = notebook.position_of(name))
}

pub fn start_series(name: Name) {
  change_notebook(notebook => {
    notebook.shelf.push(Series { name })
    notebook.open = notebook.shelf.size - 1
  })
}

// Opens the series that gets the handout, and returns it as it was before, or none if it's new.
pub fn receive(handout: Handout) -> Series? {
  before = copy @store.value.shelf
  change_notebook(notebook => notebook.open = handout.file_in(edit notebook.shelf, notebook.open))
  before.get(@position)
}

// The last series can't be deleted.
pub fn delete_series(name: Str) {
  change_notebook(notebook => {
    shelf = notebook.shelf.filter(series => series.name != name)
    if not shelf.is_empty() { notebook = Notebook { shelf, open: 0 } }
  })
}

pub fn slide(slider: Slider, tenths: Int) {
  if @sliding?.slider != slider { finish_sliding() }
  slide = @sliding else Slide { slider, before: @store.value }
  var notebook = copy slide.before
  notebook.open = @position
  notebook.shelf[notebook.open].model.slide(slider, tenths)
  if @store.is_unreadable and notebook.shelf == @store.value.shelf { return }
  @sliding = slide
  @store.set(notebook)
}

// The whole run of moves becomes one step to undo.
fn finish_sliding() {
  slide = @sliding.take() else return
  if slide.before.shelf != @store.value.shelf { @history.record(slide.before.shelf) }
}

pub fn go_back() {
  finish_sliding()
  var shelf = copy @store.value.shelf
  if @history.undo(edit shelf) { restore(shelf) }
}

pub fn go_forward() {
  finish_sliding()
  var shelf = copy @store.value.shelf
  if @history.redo(edit shelf) { restore(shelf) }
}

// This opens the series that's changed, so that an undo or a redo is never out of sight.
fn restore(shelf: List<Series>) {
  changed = shelf.common_prefix(@store.value.shelf).size
  @store.set(Notebook { shelf, open: min(changed, shelf.size - 1) })
  @open_name = @store.value.last_used()
}

fn hear_other_tab() {
  @open_name = @current.name

  // Going back past another tab's change would erase it.
  @history.clear()
  @sliding = none
}
