// The variation diagrams, which plot each oxide against one other.
import ../bench
import ../drawing/diagram
import ../rules/oxides { Oxide }
import ./marks { Axes, Inside, Marks }

var across = Oxide.sio2

pub view Plots() {
  <div class="plots">
    for up in Oxide.all {
      if up != @across { <Plot up={up}/> }
    }
    <Key/>
  </div>
}

view Plot(up: Oxide) {
  live frame = diagram.variation_frame(bench.markers.map(marker => marker.composition), @across, up)

  <figure class="plot" class.worst-plot={bench.worst_miss == up} data-oxide={up}>
    <figcaption>
      <b>{up.formula}</b>
      <small>"against {@across.formula}"</small>
      if bench.worst_miss == up { <span class="flag">"Worst match"</span> }
    </figcaption>
    <svg viewBox="0 0 220 190" role="img" aria-label="{up.formula} against {@across.formula}">
      <Axes frame={@frame}/>
      <Inside frame={@frame}><Marks diagram={:variation(@frame, @across, up)}/></Inside>
    </svg>
  </figure>
}

view Key() {
  <div class="key">
    <label>
      "Plot against"
      <select value={edit @across}>
        for oxide in Oxide.all {
          <option value={oxide.name}>"{oxide.formula}, {oxide.meaning}"</option>
        }
      </select>
    </label>
    <ul>
      <li><i class="key-parent"></i>"The parent"</li>
      <li><i class="key-rock"></i>"A rock that you collected"</li>
      <li><i class="key-path"></i>"The liquid, stage by stage"</li>
      <li><i class="key-tie"></i>"Gap to the nearest liquid"</li>
    </ul>
    <small class="muted">"Axes are in weight percent."</small>
  </div>
}
