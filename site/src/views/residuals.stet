// The fit, rock by rock and oxide by oxide.
import fields
import extra/data_table { Column, column }
import ../rules/fit { Fit, Pairing, one_tolerance }
import ../rules/oxides { Oxide }
import ./words { grams, signed, tenths }

// A row has just the figures that the table can be sorted by.
data Row { name: Text, steps: Int, squares: F64, score: Int }

Row is fields.Fields

fn columns() -> List<Column> {
  oxides = Oxide.all.map(
    oxide => column(oxide.name, oxide.formula, width: 48, numeric: true, has_data: false)
  )
  [column("name", "Rock"), column("steps", "After", width: 56)]
    + oxides
    + [column("squares", "Σr²", width: 52), column("score", "Score", width: 60)]
}

pub view Residuals(fit: Fit) {
  live rows = fit.pairings.map(pairing => Row {
    name: pairing.name,
    steps: pairing.steps,
    squares: pairing.squared_residuals(),
    score: pairing.score(),
  })

  live table = data_table.table(@rows, row => row.name, columns(), is_paged: false)

  <section class="panel sheet residuals">
    <h2>"Each rock against the liquid that's most like it"</h2>
    <p class="muted">
      "The figures are liquid minus rock, in weight percent. Beyond an oxide's tolerance, red is too much and blue is too little. “After” is how much had crystallized by then."
    </p>
    <data_table.Table table={@table} label="Residuals" cards={false} class="pin-first">
      view cell(row, field) {
        match field {
          "name" => <b>{row.name}</b>
          "steps" => "{grams(row.steps)}"
          "squares" => "{row.squares.to_fixed(2)}"
          "score" => <b>{tenths(row.score)}</b>
          else => {
            pairing = fit.pairings.first_where(each => each.name == row.name) else return
            oxide = Oxide.from_name(field) else return
            <Residual pairing={pairing} oxide={oxide}/>
          }
        }
      }
    </data_table.Table>
    <small class="muted">
      "Tolerances: "
      {Oxide.all.map(oxide => "{oxide.formula} {oxide.tolerance_percent().to_fixed(2)}").join(", ")}
      ". A typical miss of one tolerance scores 80, and of two scores 50."
    </small>
  </section>
}

view Residual(pairing: Pairing, oxide: Oxide) {
  miss = pairing.miss(oxide)

  <span
    class="residual"
    class.over={miss > one_tolerance}
    class.under={miss < -one_tolerance}
    class.far={miss.abs() > 3 * one_tolerance}
  >
    {signed(pairing.residual(oxide))}
  </span>
}
