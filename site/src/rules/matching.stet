// Which rock is which after a change. A rock has nothing to be known by but its name, its figures
// and its row, and a paste can change all three. Ticks, parents and the grid's cursor all follow
// this.
import ./model { Model }
import ./oxides { Oxide }
import ./rock { Rock, is_named_in, is_same_name }

// For each rock after a change, `former_rows` has the row that it was in, or none if it was added.
pub type Matching { before: [Rock], after: [Rock], former_rows: List<Size?> }
  claim @former_rows.size == @after.size
  claim every at, row in @former_rows { is_former_row(row, at, @before, @after) }

// This is the rule, for the rock in row `at`.
spec fn is_former_row(row: Size?, at: Int, before: [Rock], after: [Rock]) -> Bool {
  name = after[at].name
  if after.size != before.size {
    // A change that adds or removes rows renames none.
    if row is some(found) {
      found < before.size and before[found].name == name
    } else {
      every rock in before { rock.name != name }
    }
  } else if is_renaming(before, after) or is_same_name(before[at].name, name) {
    row == at
  } else if is_named_in(before, name) {
    row is some(found) and found < before.size and is_same_name(before[found].name, name)
  } else if is_named_in(after, before[at].name) {
    // Its name is new, and the rock that was in its row is elsewhere now.
    row is none
  } else {
    // Its row's old name is gone and its new one is new, so it's been renamed.
    row == at
  }
}

// An edit that changes only names is a renaming, and leaves every rock in its row.
//
// If two rocks have one analysis, swapping their rows looks just like swapping their names. It's
// taken for a change of order, since that must never move a tick.
spec fn is_renaming(before: [Rock], after: [Rock]) -> Bool {
  (every at, rock in before { rock.has_figures_of(after[at]) })
    and not are_same_rocks(before, after)
}

// They may be in any order, and have any ticks.
pub spec fn are_same_rocks(before: [Rock], after: [Rock]) -> Bool {
  are_all_among(before, after) and are_all_among(after, before)
}

spec fn are_all_among(rocks: [Rock], others: [Rock]) -> Bool {
  every rock in rocks {
    any other in others {
      rock.has_figures_of(other) and is_same_name(rock.name, other.name)
    }
  }
}

pub fn Matching.new(before: [Rock], after: [Rock]) -> Matching {
  former_rows = if after.size != before.size {
    rows_by_exact_name(before, after)
  } else if changes_only_names(before, after) {
    List.filled_by(after.size, at => some(Size(at)))
  } else {
    List.filled_by(after.size, at => row_by_name(before, after, at))
  }

  Matching { before, after, former_rows }
}

fn rows_by_exact_name(before: [Rock], after: [Rock]) -> List<Size?> {
  var rows = Map<Str, Size>()
  for at, rock in before { rows[rock.name] = at }
  after.map(rock => rows.get(rock.name))
}

fn changes_only_names(before: [Rock], after: [Rock]) -> Bool {
  require after.size == before.size
  claim result == is_renaming(before, after)

  for at, rock in before {
    if not rock.has_figures_of(after[at]) { return false }
  }

  not (has_all(before, after) and has_all(after, before))
}

fn has_all(rocks: [Rock], wanted: [Rock]) -> Bool {
  wanted.all(
    rock => rocks.any(other => rock.has_figures_of(other) and is_same_name(rock.name, other.name))
  )
}

fn row_by_name(before: [Rock], after: [Rock], at: Size) -> Size? {
  if is_same_name(before[at].name, after[at].name) { return at }
  if row_named(before, after[at].name) is some(row) { return row }
  if row_named(after, before[at].name) is none { at } else { none }
}

fn row_named(rocks: [Rock], name: Str) -> Size? {
  rocks.find_where(rock => is_same_name(rock.name, name))
}

// Returns the rock in this row as it was before the change, or none if the change added it.
pub fn Matching.former(self, at: Size) -> read Rock? { @before[try @former_rows[at]] }

// Returns the rocks as they are after an edit, each with the tick that it had before.
pub fn Matching.with_own_ticks(self) -> List<Rock> {
  require @after.size == @before.size
  claim result.size == @after.size and keeps_ticks(@before, result)
  claim every at, rock in @after {
    result[at] == Rock { ..rock, is_counted: result[at].is_counted }
      and (rock != @before[at] or result[at] == rock)
  }

  // Ticks have no say in which rock is which.
  claim is_renaming(@before, result) == is_renaming(@before, @after)
  claim every name: Text { is_named_in(result, name) == is_named_in(@after, name) }

  ticked = List.filled_by(@after.size, at => {
    Rock { ..@after[at], is_counted: @former(at)?.is_counted else true }
  })

  prove every at, rock in @after {
    ticked[at].name == rock.name
      and every oxide: Oxide { ticked[at].percent(oxide) == rock.percent(oxide) }
  }

  prove are_all_among(@before, ticked) == are_all_among(@before, @after)
  prove are_all_among(ticked, @before) == are_all_among(@after, @before)
  prove is_renaming(@before, ticked) == is_renaming(@before, @after)
  ticked
}

// A rock keeps its tick, even if it's renamed, and one that's added is ticked.
pub spec fn keeps_ticks(before: [Rock], after: [Rock]) -> Bool {
  every at, rock in after {
    if is_renaming(before, after) {
      rock.is_counted == before[at].is_counted
    } else if is_named_in(before, rock.name) {
      any same in before {
        is_same_name(same.name, rock.name) and same.is_counted == rock.is_counted
      }
    } else if is_named_in(after, before[at].name) {
      rock.is_counted
    } else {
      rock.is_counted == before[at].is_counted
    }
  }
}

// Returns the model with its parent named as that rock is after an edit.
pub fn Matching.followed(self, model: Model) -> Model {
  require @after.size == @before.size
  claim keeps_parent(model, result, @before, @after)

  was = row_named(@before, model.parent) else return model
  now = @former_rows.find(was) else return model
  Model { ..copy model, parent: @after[now].name }
}

// A model keeps its stages, and its parent has a new name only if that rock was renamed.
pub spec fn keeps_parent(model: Model, followed: Model, before: [Rock], after: [Rock]) -> Bool {
  at = row_named(before, model.parent) else return followed == model
  is_renamed = is_renaming(before, after)
    or not (is_named_in(after, model.parent) or is_named_in(before, after[at].name))
  followed.stages == model.stages
    and if is_renamed {
      followed.parent == after[at].name
    } else {
      is_same_name(followed.parent, model.parent)
    }
}
