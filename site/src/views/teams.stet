// The teams' saved explanations, ranked in a table and drawn together on the plots.
import ../bench
import ../drawing/diagram { Diagram }
import ../notebook
import ../rules/series { Explanation }
import ../rules/standings { Standing }
import ./marks { RockMarks }
import ./plots { Plots }
import ./sharing { Sharing }
import ./standings_table { StandingsTable, most_drawn }
import ./team_misses { TeamMisses }

const drawn_at_first = 4

pub view Teams() {
  // This is none until someone ticks a box, and meanwhile the best few are drawn.
  var ticked: List<Explanation>? = none
  live ranked = standings.rank(notebook.rocks, notebook.current.explanations)
  live drawable = @ranked.filter(standing => standing.outcome is not none)
  live drawn = if @ticked is some(chosen) {
    chosen.filter_map(each => @drawable.first_where(standing => standing.explanation == each))
  } else {
    @drawable.first_items(drawn_at_first).list()
  }

  fn toggle(explanation: Explanation) {
    now = @drawn.map(standing => standing.explanation)
    @ticked = if now.has(explanation) {
      now.filter(other => other != explanation)
    } else {
      now + [explanation]
    }
  }

  <div class="teams">
    <div class="tables">
      <section class="panel sheet">
        <header>
          <hgroup>
            <h2>"Explanations of {notebook.current.name}"</h2>
            <p class="muted">
              "Each is scored on the rocks as they are now. Tick up to {most_drawn} to see their paths."
            </p>
          </hgroup>
        </header>
        <StandingsTable
          ranked={@ranked}
          drawn={@drawn.map(standing => standing.number)}
          on.toggle={toggle(value)}
        />
        <div class="row"><Sharing/></div>
      </section>
      if not @drawn.is_empty() { <TeamMisses drawn={@drawn}/> }
    </div>
    if not bench.markers.is_empty() { <TeamPlots drawn={@drawn}/> }
  </div>
}

view TeamPlots(drawn: List<Standing>) {
  <Plots>
    view marks(diagram) {
      for at, standing in drawn {
        <TeamPath diagram={diagram} standing={standing} color={at + 1}/>
      }
      <RockMarks diagram={diagram} shows_parent={false}/>
    }
    view legend() {
      for at, standing in drawn {
        <li class="team-{at + 1}"><i class="key-team"></i>{standing.explanation.team}</li>
      }
    }
  </Plots>
}

view TeamPath(diagram: Diagram, standing: Standing, color: Int) {
  outcome = standing.outcome else return

  <g class="team-path team-{color}">
    for layer in 0..outcome.run.layers.size {
      <polyline points={diagram.line(outcome.leg(layer))}/>
    }
  </g>
}
