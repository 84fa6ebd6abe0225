// The analyses, in a grid that works as a spreadsheet does.
import icons { Icon }
import extra/data_table { Column, column }
import extra/data_table/cells { Cell }
import extra/data_table/grid
import widgets/toasts
import ../notebook
import ../rules/lab_table
import ../rules/naming
import ../rules/oxides { Oxide }
import ../rules/rock { Flaw, Rock, highest_total, is_same_name, lowest_total }
import ../rules/series { Correction }
import ./rock_grid { rock_grid }
import ./rock_import { RockImport }

// The names' column has no width, so it takes all the room that's spare.
fn columns() -> List<Column> {
  [column("name", "Sample")]
    + Oxide.all.map(oxide => column(oxide.name, oxide.formula, width: 76))
    + [
      column("total", "Total", width: 76, numeric: true, has_data: false),
      column("kind", "Rock type", width: 230, has_data: false),
      column("scored", "Scored", width: 76, has_data: false),
      data_table.actions_column("Remove"),
    ]
}

fn is_typed_in(field: Str) -> Bool { field == "name" or Oxide.from_name(field) is not none }

fn correct(edits: [grid.Edit<Rock>]) {
  corrections = edits.map(each => Correction { before: each.before, after: each.after })
  notebook.change(it => it.correct(corrections)) catch taken {
    toasts.show("There's already a rock called “{taken.name}”.", kind: :error)
  }
}

fn toggle_scoring(rock: Rock) {
  notebook.change(it => it.count_rock(rock.name, not rock.is_counted))
}

fn remove(rock: Rock) { notebook.change(it => it.remove_rock(rock.name)) }

// Excel needs the byte-order mark to read the names as UTF-8.
fn download() {
  table = "\u{feff}{lab_table.write_rocks(notebook.rocks)}"
  Files.download(Files.from_bytes("{notebook.current.name}.csv", "text/csv", table))
}

pub view Rocks() {
  var is_importing = false
  live sheet = rock_grid(
    notebook.rocks,
    columns(),
    can_edit: field => is_typed_in(field),
    on.edit: correct(value),
    on.open: press_control(value),
  )

  // Enter works the checkbox or the button that's in the current cell.
  fn press_control(rock: Rock) {
    cell = @sheet.cursor.cell else return
    match @sheet.table.visible_columns[cell.column].field {
      "scored" => toggle_scoring(rock)
      "actions" => remove(rock)
      else => {}
    }
  }

  action add_rock() {
    queue if running

    @sheet.table.sort_by(none)
    notebook.change(it => it.add_blank_rock())
    await next_draw()
    @sheet.cursor.go_to(Cell { line: notebook.rocks.size - 1, column: 0 })
    Window.focus(@sheet.cursor.id)
  }

  <section class="panel sheet rocks">
    <header>
      <hgroup>
        <h2>"The rocks from {notebook.current.name}"</h2>
        <p class="muted">
          "Click a cell and type. Oxides are in weight percent, with all iron as FeO. Each rock is recalculated to 100% before it's plotted."
        </p>
      </hgroup>
      <button disabled={notebook.rocks.is_empty()} on.click={download()}>
        <Icon name={icons.download}/>"Download CSV"
      </button>
      <button on.click={@is_importing = true}>
        <Icon name={icons.clipboard_paste}/>"Import a table"
      </button>
      <button class="primary" on.click={add_rock()}><Icon name={icons.plus}/>"Add a rock"</button>
    </header>
    <grid.Grid
      table={@sheet.table}
      cursor={@sheet.cursor}
      label="Analyses"
      empty="There are no rocks yet. Add one, or import a table."
      class="pin-first"
      style.max-height="70vh"
    >
      view cell(rock, field) { <RockCell rock={rock} field={field}/> }
    </grid.Grid>
  </section>
  if @is_importing { <RockImport on.close={@is_importing = false}/> }
}

view RockCell(rock: Rock, field: Str) {
  match field {
    "name" => {
      <b>{rock.name}</b>
      if is_same_name(rock.name, notebook.working.parent) {
        <span class="badge primary">"parent"</span>
      }
    }
    "total" => "{rock.total()}"
    "kind" => {
      if rock.sample() is some(sample) { {naming.name_of(sample.composition)} }
      if rock.flaw() is some(flaw) { <span class="status warning">{advice(flaw)}</span> }
    }
    "scored" => <input
      type="checkbox"
      tabindex="-1"
      aria-label="Score {rock.name}"
      checked={rock.is_counted}
      on.change={toggle_scoring(rock)}
    />
    "actions" => <button
      class="ghost icon small"
      tabindex="-1"
      aria-label="Remove {rock.name}"
      on.click={remove(rock)}
    >
      <Icon name={icons.trash_2}/>
    </button>
    else => if Oxide.from_name(field) is some(oxide) and rock.percent(oxide) is some(percent) {
      "{percent}"
    }
  }
}

fn advice(flaw: Flaw) -> Text {
  match flaw {
    :lacks(oxide) => "Needs {oxide.formula}, even if it's 0"
    :total_too_low => "Total is under {lowest_total.to_int(:down)}: check it"
    :total_too_high => "Total is over {highest_total.to_int(:down)}: check it"
  }
}
