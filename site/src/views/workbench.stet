// The screen where a model is built: its controls, its results and its score, side by side.
import ../bench
import ../notebook
import ../rules/outcome { likeliest_parent }
import ../screen
import ./chamber { Chamber }
import ./results { Results }
import ./stages { Stages }
import ./verdict { Verdict }

pub view Workbench() {
  if bench.markers.is_empty() {
    <div class="empty">
      <h2>"There's nothing to plot yet"</h2>
      <p>"Enter a whole analysis for a parent, and for each lava that may have come from it."</p>
      <button class="primary" on.click={screen.show(:rocks)}>"Enter the rocks"</button>
    </div>
  } else {
    <Lead/>
    <div class="bench">
      <Stages/>
      <Results/>
      <aside class="aside">
        <Verdict/>
        <Chamber/>
      </aside>
    </div>
  }
}

// This says what to do next.
view Lead() {
  <p class="lead">
    <b>"{notebook.current.about} "</b>
    if bench.outcome is not none {
      "Slide the minerals until the liquid's path runs through every rock."
    } else {
      "Choose a parent first. The lava with the most MgO has usually lost the fewest crystals. "
      if likeliest_parent(notebook.rocks) is some(name) {
        <button class="link" on.click={notebook.change_model(it => it.parent = copy name)}>
          "Start with {name}"
        </button>
      }
    }
    unfinished = notebook.rocks.size - bench.markers.size
    if unfinished > 0 {
      <span class="warning">" {unfinished.with_noun("rock isn't", "rocks aren't")} plotted. "</span>
      <button class="link" on.click={screen.show(:rocks)}>"See why"</button>
    }
  </p>
}
