// A dialog that takes a pasted table or a file, and says what it found before anything is added.
import uploads
import widgets/dialog
import ../notebook
import ../rules/lab_table { Problem, Reading }
import ../rules/rock { max_name_length }

const example =
  "Sample,SiO2,TiO2,Al2O3,FeOt,MgO,CaO,Na2O,K2O,P2O5\nDC-1,49.2,1.3,15.1,10.2,9.4,11.1,2.3,0.4,0.15"

type Preview = nothing | found(Reading) | refused(Problem)

fn preview_of(text: Str) -> Preview {
  if text.is_blank() { return :nothing }
  :found(lab_table.read_rocks(text) catch problem { return :refused(problem) })
}

pub view RockImport(on.close) {
  var text = ""
  var is_unreadable = false
  live preview = preview_of(@text)

  action load(files: List<File>) {
    restart if running

    file = files.first() else return
    contents = await Files.read_text(file)
    @is_unreadable = contents is none
    @text = contents else ""
  }

  fn add_rocks() {
    :found(reading) = copy @preview else return
    notebook.change(it => it.take_in(reading.rocks))
    on.close()
  }

  <dialog.AlertDialog class="import" aria-label="Import a table" on.close={on.close()}>
    <uploads.DropZone on.files={load(value)}>
      <form on.submit={add_rocks()}>
        <h2>"Import a table"</h2>
        <p class="muted">
          "Paste it from a spreadsheet with its headings, or open a CSV file. The rocks can be in rows or in columns."
        </p>
        <textarea
          aria-label="Table of analyses"
          wrap="off"
          placeholder={example}
          autofocus
          value={edit @text}
          on.input={@is_unreadable = false}
        ></textarea>
        <div class="preview" role="status">
          match @preview {
            :found(reading) => <Summary reading={reading}/>
            :refused(problem) => <p class="danger">{explain(problem)}</p>
            :nothing => if @is_unreadable {
              <p class="danger">"That file isn't UTF-8 text. Open it, and paste its cells here."</p>
            }
          }
        </div>
        <footer>
          <uploads.FileButton accept=".csv,.tsv,.txt" multiple={false} on.files={load(value)}>
            "Open a file"
          </uploads.FileButton>
          <button type="button" class="end" on.click={on.close()}>"Cancel"</button>
          <button class="primary" disabled={@preview is not :found(_)}>"Import"</button>
        </footer>
      </form>
    </uploads.DropZone>
  </dialog.AlertDialog>
}

view Summary(reading: Reading) {
  replaced =
    reading.rocks.filter(rock => notebook.current.has_rock(rock.name)).map(rock => Text(rock.name))
  unfinished = reading.rocks.filter(rock => rock.flaw() is not none).map(rock => Text(rock.name))

  <p><b>"Found {reading.rocks.size.with_noun("rock", "rocks")}."</b></p>
  if reading.skipped > 0 {
    line = if reading.is_in_columns { "column" } else { "row" }
    <p>"Skipped {reading.skipped.with_noun(line, "{line}s")} with no oxide figures."</p>
  }
  if not replaced.is_empty() {
    <p>"This replaces your analysis of {replaced.join(", ")}."</p>
  }
  if not unfinished.is_empty() {
    <p>"To finish or check in the grid: {unfinished.join(", ")}."</p>
  }
  if reading.has_converted_iron { <p>"Fe₂O₃ is converted to FeO."</p> }
  if not reading.ignored.is_empty() { <p>"Not used: {reading.ignored.join(", ")}."</p> }
}

fn explain(problem: Problem) -> Text {
  match problem {
    :not_a_table(line) => "Line {line} can't be read. Look for a stray quotation mark."
    :no_headings => "The table needs sample names, and headings such as SiO2 and MgO."
    :no_rocks => "There are headings, but no rocks."
    :bad_name(_) => "Every rock needs a name, of up to {max_name_length} characters."
    :repeated_name(name) => "There's more than one rock called “{name}”."
    :bad_number(rock, heading, cell) =>
      "{heading} in {rock} is “{cell}”, which isn't a number from 0 to 100."
    :two_figures(rock, heading) =>
      "{rock} has two figures for {heading}. Remove one, or import one block of rocks at a time."
    :long_row(first_cell) =>
      "The row that starts with “{first_cell}” has more cells than there are headings."
  }
}
