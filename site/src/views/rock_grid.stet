// Keeps the grid's cursor with its rock, whatever sorts, renames or moves that rock.
import extra/data_table { Column }
import extra/data_table/grid
import ../rules/matching { Matching }
import ../rules/rock { Rock }

// This makes the grid's table and its cursor. The handlers are the cursor's own.
pub helper rock_grid(
  rocks: List<Rock>,
  columns: List<Column>,
  can_edit: fn(Str) -> Bool,
  on.edit: List<grid.Edit<Rock>>,
  on.open: Rock,
) {
  var rows = RockRows(rocks)

  pub live table = data_table.table(
    @rows.rocks,
    rock => @rows.id_of(rock.name) else panic("every row has an id"),
    columns,
    is_paged: false,
  )

  pub live cursor = grid.cursor(
    @table,
    can_edit: (_, field) => can_edit(field),
    on.edit: on.edit(value),
    on.open: on.open(value),
  )

  // The rows follow in a task, and so hold still during an event. After handing over an edit, the
  // grid asks for the ids of the rows as they were, to find where the key or the click was going.
  task follow_rocks {
    restart on rocks

    line = @cursor.cell?.line
    @rows.follow(rocks)
    drop_what_was_under_way()
    await next_draw()
    scroll_if_moved_from(line)
  }

  fn drop_what_was_under_way() {
    // Rows that move under a pressed button aren't a drag.
    @cursor.end_drag()

    // An open cell knows its rock by the name that it had, which may now be another's.
    if @cursor.editing is some(open) and @rows.id_of(open.record.name) != open.row_id {
      @cursor.cancel()
    }
  }

  fn scroll_if_moved_from(line: Int?) {
    if @cursor.cell is some(cell) and cell.line != line {
      Window.scroll_into_view(@cursor.id_of(cell))
    }
  }
}

// The cursor stays with a row's id, so each rock gets one that lasts as long as the grid does. A
// name won't do, since it can be edited, and a position changes with a removal.
type RockRows { rocks: List<Rock>, ids: Map<Text, Int>, next_id: Int }

fn RockRows.new(rocks: [Rock]) -> RockRows {
  var rows = RockRows { rocks: [], ids: Map(), next_id: 0 }
  rows.follow(rocks)
  rows
}

fn RockRows.id_of(self, name: Str) -> Text? { "{try @ids.get(name)}" }

// Takes the rocks as they are after a change. Each one that was here before keeps its id.
fn RockRows.follow(edit self, rocks: [Rock]) {
  matching = Matching(@rocks, rocks)
  var ids = Map<Text, Int>()
  for at, rock in rocks {
    kept = if matching.former(at) is some(former) { @ids.get(former.name) } else { none }
    ids[rock.name] = kept else (@next_id + at)
  }

  self = RockRows { rocks, ids, next_id: @next_id + rocks.size }
}
