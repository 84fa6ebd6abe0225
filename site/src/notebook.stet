// Everything that the students have entered: which series is open, the ways to change it, and Undo.
import extra/undo
import ./rules/handout { Handout }
import ./rules/model { Model, Slider }
import ./rules/rock { Name }
import ./rules/series { Series }
import ./saved_work { Notebook, saved_work }

// A run of moves of one slider. Each move starts again from `before`, so rounding doesn't build up,
// and the other minerals get their proportions back after being squeezed to nothing.
data Slide { slider: Slider, before: Notebook }

live saved = saved_work(on.outside_change: hear_other_tab())

// Each tab has its own open series, and `open_name` alone says which. It starts as the one that was
// used last in any tab.
var open_name = @saved.last_used()
live position = @saved.notebook.position_of(@open_name)

// Which series is open isn't kept here, since opening one isn't a step to undo.
var history = undo.History<List<Series>>.new(200)
var sliding: Slide? = none

pub live is_unreadable = @saved.is_unreadable
pub live current = @saved.notebook.shelf[@position]
pub live series_names = @saved.notebook.shelf.map(series => series.name)
pub live rocks = @current.rocks
pub live working = @current.model

live has_slid = @sliding is some(slide) and slide.before.shelf != @saved.notebook.shelf
pub live can_undo = @has_slid or @history.can_undo()
pub live can_redo = not @has_slid and @history.can_redo()

fn change_notebook<E>(make_change: pure fn(edit Notebook) fails E) fails E {
  finish_sliding()
  (before, name) = (copy @saved.notebook.shelf, copy @open_name)
  @open_name = @saved.change(notebook => {
    notebook.open = notebook.position_of(name)
    make_change(edit notebook)
  })

  if @saved.notebook.shelf != before { @history.record(before) }
}

pub fn change<E>(make_change: pure fn(edit Series) fails E) fails E {
  change_notebook(notebook => make_change(edit notebook.shelf[notebook.open]))
}

pub fn change_model(make_change: pure fn(edit Model)) { change(it => make_change(edit it.model)) }

pub fn open(name: Str) {
  change_notebook(notebook => notebook.open = notebook.position_of(name))
}

pub fn start_series(name: Name) {
  change_notebook(notebook => {
    notebook.shelf.push(Series { name })
    notebook.open = notebook.shelf.size - 1
  })
}

// Opens the series that gets the handout, and returns it as it was before, or none if it's new.
pub fn receive(handout: Handout) -> Series? {
  before = copy @saved.notebook.shelf
  change_notebook(notebook => notebook.open = handout.file_in(edit notebook.shelf, notebook.open))
  before.get(@position)
}

// The last series can't be deleted.
pub fn delete_series(name: Str) {
  change_notebook(notebook => {
    shelf = notebook.shelf.filter(series => series.name != name)
    if not shelf.is_empty() { notebook = Notebook { shelf, open: 0 } }
  })
}

pub fn slide(slider: Slider, tenths: Int) {
  if @sliding?.slider != slider { finish_sliding() }
  slide = @sliding else Slide { slider, before: @saved.notebook }
  var notebook = copy slide.before
  notebook.open = @position
  notebook.shelf[notebook.open].model.slide(slider, tenths)
  @sliding = slide
  @saved.set(notebook)
}

// The whole run of moves becomes one step to undo.
fn finish_sliding() {
  slide = @sliding.take() else return
  if slide.before.shelf != @saved.notebook.shelf { @history.record(slide.before.shelf) }
}

pub fn go_back() {
  finish_sliding()
  var shelf = copy @saved.notebook.shelf
  if @history.undo(edit shelf) { restore(shelf) }
}

pub fn go_forward() {
  finish_sliding()
  var shelf = copy @saved.notebook.shelf
  if @history.redo(edit shelf) { restore(shelf) }
}

// This opens the series that's changed, so that an undo or a redo is never out of sight.
fn restore(shelf: List<Series>) {
  changed = shelf.common_prefix(@saved.notebook.shelf).size
  @saved.set(Notebook { shelf, open: min(changed, shelf.size - 1) })
  @open_name = @saved.notebook.last_used()
}

fn hear_other_tab() {
  @open_name = @current.name

  // Going back past another tab's change would erase it.
  @history.clear()
  @sliding = none
}
