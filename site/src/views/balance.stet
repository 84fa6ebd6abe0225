// The mass balance, which shows that the crystals and the liquid add up to the parent.
import extra/data_table { Column, column }
import ../rules/ledger { Account }
import ../rules/melt { Run, parent_steps }
import ../rules/minerals { Mineral }
import ../rules/rock { Hundredths }
import ./words { grams }

table Division | label: Str   | holder: Str {
  by_stage     | "By stage"   | "a layer of crystals"
  by_mineral   | "By mineral" | "a mineral"
}

// This is outside the view, so that it lasts while another sheet or screen is showing.
var division = Division.by_stage

pub view Balance(run: Run) {
  live settled = melt.steps_in(run.layers)

  <section class="panel sheet balance">
    <header>
      <h2>
        "100.0 g of parent = {grams(@settled)} of crystals + {grams(parent_steps - @settled)} of liquid"
      </h2>
      <div class="segmented" role="group" aria-label="Divide the crystals">
        for each in Division.all {
          <button aria-pressed={each == @division} on.click={@division = each}>{each.label}</button>
        }
      </div>
    </header>
    <p class="muted">
      "Nothing is made or lost. Every gram of each oxide is in {@division.holder}, or is still in the liquid."
    </p>
    match @division {
      :by_stage => <ByStage run={run}/>
      :by_mineral => <ByMineral run={run}/>
    }
  </section>
}

fn figures(field: Str, label: Str) -> Column {
  column(field, label, sortable: false, numeric: true, has_data: false)
}

// A column of crystals is known by its position among those.
fn columns_for(crystals: [Text], liquid: Str) -> List<Column> {
  var columns: List<Column> = [
    column("oxide", "Oxide", sortable: false),
    figures("parent", "Parent"),
  ]
  for at, label in crystals { columns.push(figures("{at}", label)) }
  columns + [figures("liquid", liquid), column("split", "Where it went", has_data: false)]
}

view ByStage(run: Run) {
  live accounts = ledger.accounts(run)
  live labels =
    List.filled_by(run.layers.size, at => "{if at == 0 { "=" } else { "+" }} Stage {at + 1}")
  live table =
    data_table.table(@accounts, account => account.oxide.name, columns_for(@labels, "+ Liquid"))

  <data_table.Table table={@table} label="Grams of each oxide" cards={false} class="pin-first">
    view cell(account, field) {
      <Cell account={account} field={field}>
        for at, mass in account.crystals key at {
          <i class="stage-{at + 1}" style.flex-grow="{mass}"></i>
        }
      </Cell>
    }
  </data_table.Table>
}

view ByMineral(run: Run) {
  live found = ledger.by_mineral(run)
  live table = data_table.table(
    @found.accounts,
    account => account.oxide.name,
    columns_for(@found.minerals.map(mineral => Text(mineral.label)), "Liquid"),
  )

  <data_table.Table table={@table} label="Grams of each oxide" cards={false} class="pin-first">
    view header(index, heading) {
      if heading.field.to_int() is some(at) {
        mineral = @found.minerals.get(at) else return
        weight = @found.weights.get(at) else return
        <MineralHeading mineral={mineral} weight={weight}/>
      } else {
        <data_table.Header table={@table} index={index} column={heading}/>
      }
    }
    view cell(account, field) {
      <Cell account={account} field={field}>
        for at, mineral in @found.minerals key at {
          mass = account.crystals.get(at) else continue
          <i data-mineral={mineral} style.flex-grow="{mass}"></i>
        }
      </Cell>
    }
  </data_table.Table>
}

view MineralHeading(mineral: Mineral, weight: Int) {
  <th scope="col" class="numeric mineral">
    "{mineral.label}, "
    <b>"{Hundredths.units(weight)} g"</b>
    <i class="swatch" data-mineral={mineral}></i>
  </th>
}

// The children are the crystals' pieces of the bar.
view Cell(account: Account, field: Str, children: view()) {
  match field {
    "oxide" => <b>{account.oxide.formula}</b>
    "parent" => <b>"{Hundredths.units(account.parent)}"</b>
    "liquid" => "{Hundredths.units(account.liquid)}"
    "split" => <div class="split-bar" aria-hidden="true">
      children()
      <i class="still-liquid" style.flex-grow="{account.liquid}"></i>
    </div>
    else => if field.to_int() is some(at) and account.crystals.get(at) is some(mass) {
      "{Hundredths.units(mass)}"
    }
  }
}
