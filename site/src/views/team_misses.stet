// Compares the plotted explanations oxide by oxide.
import fields
import extra/data_table { Column, column }
import ../rules/oxides { Oxide }
import ../rules/standings { Standing }

// `position` is the explanation's place among those plotted, which gives its color.
data Row { position: Int, team: Text }

Row is fields.Fields

fn columns() -> List<Column> {
  [column("team", "Team", sortable: false)]
    + Oxide.all.map(oxide => column(oxide.name, oxide.formula, numeric: true, has_data: false))
}

pub view TeamMisses(drawn: List<Standing>) {
  live rows =
    List.filled_by(drawn.size, position => Row { position, team: drawn[position].explanation.team })
  live table = data_table.table(@rows, row => "{row.position}", columns())

  <section class="panel sheet team-misses">
    <h2>"Who matches what"</h2>
    <p class="muted">"Each figure is a typical miss, in tolerances. Green is within tolerance."</p>
    <data_table.Table table={@table} label="Misses by team" cards={false}>
      view cell(row, field) {
        if field == "team" { <b class="team team-{row.position + 1}">{row.team}</b> }
        oxide = Oxide.from_name(field) else return
        fit = drawn.get(row.position)?.outcome?.fit else return
        <span class="miss" class.within={not fit.is_beyond_tolerance(oxide)}>
          {fit.typical_miss(oxide).to_fixed(1)}
        </span>
      }
    </data_table.Table>
  </section>
}
