// Everything that the students have entered, which is saved in the browser.
import json { Json }
import storage
import ./rules/practice
import ./rules/series { Series }

data Notebook { shelf: List<Series>, open: Int } where 0 <= open < shelf.size

Notebook is Json

live store = storage.slot("notebook", Notebook { shelf: practice.all(), open: 0 })

pub live current = @store.value.shelf[@store.value.open]
pub live rocks = @current.rocks
pub live model = @current.model
