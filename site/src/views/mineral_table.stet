// What each mineral is made of, and so what it takes out of the liquid.
import fields
import extra/data_table { Column, column }
import ../rules/minerals { Mineral }
import ../rules/oxides { Oxide }
import ../rules/rock { Hundredths }

data Row { mineral: Mineral }

Row is fields.Fields

fn columns() -> List<Column> {
  [column("mineral", "Mineral", sortable: false)]
    + Oxide.all.map(oxide => column(oxide.name, oxide.formula, numeric: true, has_data: false))
}

pub view MineralTable() {
  live table = data_table.table(
    Mineral.all.map(mineral => Row { mineral }),
    row => row.mineral.name,
    columns(),
  )

  <section class="panel sheet minerals">
    <h2>"What each mineral takes out"</h2>
    <p class="muted">
      "In weight percent. Where a mineral has more of an oxide than the liquid does, the liquid grows poorer in it. Where it has less, the liquid grows richer."
    </p>
    <data_table.Table table={@table} label="Minerals" cards={false} class="pin-first">
      view cell(row, field) {
        if Oxide.from_name(field) is some(oxide) {
          content = row.mineral.content(oxide)
          if content > 0 { "{Hundredths.units(content)}" } else { <span class="muted">"–"</span> }
        } else {
          <i class="swatch" data-mineral={row.mineral}></i>
          " {row.mineral.label}"
        }
      }
    </data_table.Table>
  </section>
}
