// The table of the teams' explanations, with the best first.
import fields
import icons { Icon }
import extra/data_table { Column, column }
import widgets/toasts
import ../notebook
import ../rules/melt { Run, parent_steps }
import ../rules/minerals { Mineral }
import ../rules/series { Explanation }
import ../rules/standings { Standing }
import ../screen
import ./words { grams, reason, tenths }

// There are this many colors for the paths.
pub const most_drawn = 6

// A row has just the figures that the table can be sorted by.
data Row { number: Int, place: Int?, team: Text }

Row is fields.Fields

fn columns() -> List<Column> {
  [
    column("drawn", "Plot", cell_class: "card-top", has_data: false),
    column("place", "Place", cell_class: "card-top"),
    column("team", "Explanation", cell_class: "wrap"),
    column("score", "Score", numeric: true, has_data: false),
    column("worst", "Worst", has_data: false),
    data_table.actions_column("Actions", width: 112),
  ]
}

// `drawn` has the numbers of the explanations that are plotted, in the order of their colors.
pub view StandingsTable(ranked: List<Standing>, drawn: List<Int>, on.toggle: Explanation) {
  live rows = ranked.map(standing => Row {
    number: standing.number,
    place: standings.place_of(standing, ranked),
    team: standing.explanation.team,
  })

  live table = data_table.table(@rows, row => "{row.number}", columns())

  <data_table.Table
    table={@table}
    label="Standings"
    class="standings"
    empty="No team has saved an explanation yet. Save one from Crystallize."
  >
    view cell(row, field) {
      standing = ranked.first_where(each => each.number == row.number) else return
      match field {
        "drawn" => <PlotBox
          standing={standing}
          drawn={drawn}
          on.toggle={on.toggle(standing.explanation)}
        />
        "place" => if row.place is some(place) { <span class="place">"{place}"</span> }
        "team" => <Summary standing={standing}/>
        "score" => if standing.score is some(score) { <b class="points">{tenths(score)}</b> }
        "worst" => if standing.outcome?.fit is some(fit) and fit.misfit() > 0 {
          {fit.worst_oxide().formula}
        }
        else => <Actions explanation={standing.explanation}/>
      }
    }
  </data_table.Table>
  if (@table.total else 0) > @table.page.size { <data_table.Footer table={@table}/> }
  <CoreKey runs={ranked.filter_map(standing => standing.outcome?.run)}/>
}

view PlotBox(standing: Standing, drawn: List<Int>, on.toggle) {
  color = drawn.find(standing.number)

  <input
    type="checkbox"
    class="plot-box team-{(color else -1) + 1}"
    aria-label="Plot {standing.explanation.idea}"
    checked={color is not none}
    disabled={standing.outcome is none or (color is none and drawn.size >= most_drawn)}
    on.change={on.toggle()}
  />
}

view Summary(standing: Standing) {
  Explanation { team, idea, model } = standing.explanation

  <div class="summary">
    <span><b>{team}</b> " " {idea}</span>
    if standing.outcome is some(outcome) {
      <Core run={outcome.run}/>
      <small>"From {model.parent}, {story(outcome.run)}."</small>
    } else {
      <small class="warning">"Its parent, {model.parent}, isn't among the finished rocks."</small>
    }
  </div>
}

fn story(run: Run) -> Text {
  crystals = "{grams(melt.steps_in(run.layers))} of crystals in {run.layers.size.with_noun("stage", "stages")}"
  if run.stop is some(stop) { "{crystals}. It stopped early: {reason(stop)}" } else { crystals }
}

// The parent's hundred grams, as the minerals of each layer and then the liquid.
view Core(run: Run) {
  <div class="core" aria-hidden="true">
    for at, layer in run.layers key at {
      <span style.flex-grow="{layer.steps}">
        for part in layer.mix.parts {
          <i
            data-mineral={part.mineral}
            data-tip="Stage {at + 1}: {tenths(part.share)}% {part.mineral.label}"
            style.flex-grow="{part.share}"
          ></i>
        }
      </span>
    }
    <span class="liquid" style.flex-grow="{parent_steps - melt.steps_in(run.layers)}"></span>
  </div>
}

// It has just the minerals that some bar shows.
view CoreKey(runs: List<Run>) {
  layers = runs.flat_map(run => run.layers.filter(layer => layer.steps > 0))

  if not runs.is_empty() {
    <ul class="core-key" aria-label="The bars' colors">
      for mineral in Mineral.all {
        if layers.any(layer => layer.mix.share_of(mineral) > 0) {
          <li><i class="swatch" data-mineral={mineral}></i>{mineral.label}</li>
        }
      }
      <li><i class="swatch liquid"></i>"Liquid left"</li>
    </ul>
  }
}

view Actions(explanation: Explanation) {
  <span class="actions">
    <button class="small" aria-label="Open {explanation.idea}" on.click={put_on_bench(explanation)}>
      "Open"
    </button>
    <button
      class="ghost icon small"
      aria-label="Delete {explanation.idea}"
      on.click={delete(explanation)}
    >
      <Icon name={icons.trash_2}/>
    </button>
  </span>
}

fn put_on_bench(explanation: Explanation) {
  if notebook.working != explanation.model {
    notebook.change_model(it => it = copy explanation.model)
    toasts.show("Opened a copy of “{explanation.idea}”. Undo brings back what you had.")
  }

  screen.show(:crystallize)
}

fn delete(explanation: Explanation) {
  notebook.change(it => it.explanations.retain(other => other != explanation))
  toasts.show("Deleted “{explanation.idea}”. Undo brings it back.")
}
