// What the open model makes of the rocks, and what the student is looking at. None of it is saved.
import ./notebook
import ./rules/composition { Composition }
import ./rules/outcome { outcome_of }
import ./rules/oxides { Oxide }
import ./rules/rock { is_same_name }

pub live outcome = outcome_of(notebook.rocks, notebook.working)
pub live fit = @outcome?.fit

// The worst-matched oxide, while it's far enough off to call attention to.
pub live worst_miss: Oxide? = if @fit is some(found)
    and found.is_beyond_tolerance(found.worst_oxide()) {
  found.worst_oxide()
} else {
  none
}

pub type Role = parent | counted | left_out

pub data Marker { key name: Text, composition: Composition, role: Role }

pub live markers = notebook.rocks.filter_map(rock => {
  role: Role = if is_same_name(rock.name, notebook.working.parent) {
    :parent
  } else if rock.is_counted {
    :counted
  } else {
    :left_out
  }

  Marker { name: rock.name, composition: (try rock.sample()).composition, role }
})
