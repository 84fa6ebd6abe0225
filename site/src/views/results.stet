// The ways of looking at a model, which share the middle of the bench.
import widgets/tabs
import ./classification { Classification }
import ./plots { Plots }

table Sheet | label: Str {
  plots     | "Plots"
  names     | "Rock names"
}

var sheet = Sheet.plots

pub view Results() {
  <section class="results" aria-label="Results">
    <tabs.Tabs
      id="results"
      aria-label="Results"
      items={Sheet.all}
      selected={@sheet}
      on.select={@sheet = value}
    >
      view label(each) { {each.label} }
    </tabs.Tabs>
    <tabs.Panel id="results">
      match @sheet {
        :plots => <Plots/>
        :names => <Classification/>
      }
    </tabs.Panel>
  </section>
}
