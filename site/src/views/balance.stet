// The mass balance, which shows that the crystals and the liquid add up to the parent.
import extra/data_table { Column, column }
import ../rules/ledger { Account }
import ../rules/melt { Run, parent_steps }
import ../rules/rock { Hundredths }
import ./words { grams }

fn figures(field: Str, label: Str) -> Column {
  column(field, label, sortable: false, numeric: true, has_data: false)
}

// A layer's column is known by the layer's position.
fn columns_for(run: Run) -> List<Column> {
  var columns: List<Column> = [
    column("oxide", "Oxide", sortable: false),
    figures("parent", "Parent"),
  ]
  for at in 0..run.layers.size {
    columns.push(figures("{at}", "{if at == 0 { "=" } else { "+" }} Stage {at + 1}"))
  }

  columns + [figures("liquid", "+ Liquid"), column("split", "Where it went", has_data: false)]
}

pub view Balance(run: Run) {
  live accounts = ledger.accounts(run)
  live table = data_table.table(@accounts, account => account.oxide.name, columns_for(run))
  live settled = melt.steps_in(run.layers)

  <section class="panel sheet balance">
    <h2>
      "100.0 g of parent = {grams(@settled)} of crystals + {grams(parent_steps - @settled)} of liquid"
    </h2>
    <p class="muted">
      "Nothing is made or lost. Every gram of each oxide is in a layer of crystals, or is still in the liquid."
    </p>
    <data_table.Table table={@table} label="Grams of each oxide" cards={false} class="pin-first">
      view cell(account, field) {
        match field {
          "oxide" => <b>{account.oxide.formula}</b>
          "parent" => <b>"{Hundredths.units(account.parent)}"</b>
          "liquid" => "{Hundredths.units(account.liquid)}"
          "split" => <Split account={account}/>
          else => if field.to_int() is some(layer) and account.crystals.get(layer) is some(mass) {
            "{Hundredths.units(mass)}"
          }
        }
      }
    </data_table.Table>
  </section>
}

view Split(account: Account) {
  <div class="split-bar" aria-hidden="true">
    for at, mass in account.crystals key at {
      <i class="stage-{at + 1}" style.flex-grow="{mass}"></i>
    }
    <i class="still-liquid" style.flex-grow="{account.liquid}"></i>
  </div>
}
