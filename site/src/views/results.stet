// The ways of looking at a model, which share the middle of the bench.
import widgets/tabs
import ../aiming
import ../bench
import ./balance { Balance }
import ./residuals { Residuals }
import ./words { reason, tenths }
import ./classification { Classification }
import ./marks { Marks }
import ./mineral_table { MineralTable }
import ./plots { Plots }

table Sheet | label: Str {
  plots     | "Plots"
  names     | "Rock names"
  residuals | "Rock by rock"
  balance   | "Mass balance"
  minerals  | "Minerals"
}

var sheet = Sheet.plots

pub view Results() {
  <section class="results" aria-label="Results">
    <tabs.Tabs
      id="results"
      aria-label="Results"
      items={Sheet.all}
      selected={@sheet}
      on.select={@sheet = value}
    >
      view label(each) { {each.label} }
    </tabs.Tabs>
    <tabs.Panel id="results">
      match @sheet {
        :plots => <BenchPlots/>
        :names => <Classification/>
        :minerals => <MineralTable/>
        :residuals => if bench.fit is some(fit) {
          <Residuals fit={fit}/>
        } else {
          <p class="empty">"This needs a parent, and another rock to match."</p>
        }
        :balance => if bench.outcome is some(outcome) {
          <Balance run={outcome.run}/>
        } else {
          <p class="empty">"Choose a parent to see where its oxides go."</p>
        }
      }
    </tabs.Panel>
    <ScoreStrip/>
  </section>
}

view BenchPlots() {
  <Plots worst={bench.worst_miss}>
    view marks(diagram) { <Marks diagram={diagram}/> }
    view legend() {
      <li><i class="key-parent"></i>"The parent"</li>
      <li><i class="key-path"></i>"The liquid's path"</li>
      if aiming.proposal is not none { <li><i class="key-proposed"></i>"The proposed path"</li> }
      <li><b class="key-arrow key-end" aria-hidden="true">"▲"</b>"Its end, off the plot"</li>
      <li><i class="key-tie"></i>"A rock's miss"</li>
      <li><b class="key-arrow" aria-hidden="true">"↗"</b>"A mineral's pull"</li>
    }
  </Plots>
}

// A narrow window has no room for the verdict beside the sliders, so this stands in for it.
view ScoreStrip() {
  fit = bench.fit else return

  <p class="score-strip">
    <span>"Score " <b>{tenths(fit.score())}</b></span>
    if bench.outcome?.run.stop is some(stop) {
      <span class="warning">"Stopped: {reason(stop)}"</span>
    } else if fit.misfit() > 0 {
      <span>"Worst match " <b>{fit.worst_oxide().formula}</b></span>
    }
  </p>
}
