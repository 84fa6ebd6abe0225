// The work as it's saved in the browser, where all the tabs share it.
import json { Json }
import storage
import ./rules/practice
import ./rules/series { Series }

// `open` is the position of the series that was used last, in any tab.
pub data Notebook { shelf: List<Series>, open: Int } where 0 <= open < shelf.size

pub Notebook is Json

// A series that another tab has renamed isn't found, but it's the one that was used last.
pub fn Notebook.position_of(self, name: Str) -> Int {
  @shelf.find_where(series => series.name == name) else @open
}

pub fn Notebook.last_used(self) -> Text { @shelf[@open].name }

const storage_key = "notebook"

pub fn saved_text() -> Text? { Storage.get(:local, storage_key) }

// A change that wasn't saved may still have turned to another series.
type Saving = saved | skipped(last_used: Text)

pub helper saved_work(on.outside_change) {
  live store = storage.slot(
    storage_key,
    Notebook { shelf: practice.all(), open: 0 },
    on.outside_change: on.outside_change(),
  )

  // While the work can't be read, the practice series stand in for it. `Notebook.open` can't be
  // saved without replacing that work, so `looked_at` has the series that was used last.
  live looked_at = storage.slot<Text>("looked-at", "")

  pub live notebook = @store.value
  pub live is_unreadable = @store.is_unreadable

  pub fn last_used() -> Text {
    if @store.is_unreadable { @looked_at.value } else { @store.value.last_used() }
  }

  // Edits the newest notebook, and returns the name of the series that this leaves open.
  pub fn change<E>(make_change: pure fn(edit Notebook) fails E) -> Text fails E {
    :skipped(name) = save(make_change) else return @store.value.last_used()
    @looked_at.set(name)
    name
  }

  pub fn set(changed: Notebook) { _ = save(it => it = copy changed) }

  // Only a real change is saved over work that can't be read, so that it can be downloaded until
  // then. Nothing else writes to `store`.
  fn save<E>(make_change: pure fn(edit Notebook) fails E) -> Saving fails E {
    if @store.is_unreadable {
      var tried = copy @store.value
      make_change(edit tried)
      if tried.shelf == @store.value.shelf { return :skipped(tried.last_used()) }
    }

    @store.change(make_change)
    :saved
  }
}
