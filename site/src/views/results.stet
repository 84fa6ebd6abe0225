// The ways of looking at a model, which share the middle of the bench.
import widgets/tabs
import ../bench
import ./balance { Balance }
import ./residuals { Residuals }
import ./classification { Classification }
import ./marks { Marks }
import ./mineral_table { MineralTable }
import ./plots { Plots }

table Sheet | label: Str {
  plots     | "Plots"
  names     | "Rock names"
  residuals | "Rock by rock"
  balance   | "Mass balance"
  minerals  | "Minerals"
}

var sheet = Sheet.plots

pub view Results() {
  <section class="results" aria-label="Results">
    <tabs.Tabs
      id="results"
      aria-label="Results"
      items={Sheet.all}
      selected={@sheet}
      on.select={@sheet = value}
    >
      view label(each) { {each.label} }
    </tabs.Tabs>
    <tabs.Panel id="results">
      match @sheet {
        :plots => <BenchPlots/>
        :names => <Classification/>
        :minerals => <MineralTable/>
        :residuals => if bench.fit is some(fit) {
          <Residuals fit={fit}/>
        } else {
          <p class="empty">"This needs a parent, and another rock to match."</p>
        }
        :balance => if bench.outcome is some(outcome) {
          <Balance run={outcome.run}/>
        } else {
          <p class="empty">"Choose a parent to see where its oxides go."</p>
        }
      }
    </tabs.Panel>
  </section>
}

view BenchPlots() {
  <Plots worst={bench.worst_miss}>
    view marks(diagram) { <Marks diagram={diagram}/> }
    view legend() {
      <li><i class="key-parent"></i>"The parent"</li>
      <li><i class="key-path"></i>"The liquid, stage by stage"</li>
      <li><i class="key-tie"></i>"Gap to the nearest liquid"</li>
      <li><b class="key-arrow" aria-hidden="true">"↗"</b>"Point at a mineral for its pull"</li>
    }
  </Plots>
}
