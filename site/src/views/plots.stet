// The variation diagrams, which plot each oxide against one other.
import ../bench
import ../drawing/diagram { Diagram }
import ../pointing
import ../rules/oxides { Oxide }
import ./marks { Axes, Inside }

var across = Oxide.sio2

// `marks` draws on each plot, and `legend` adds the items that explain those to the key.
pub view Plots(worst: Oxide? = none, marks: view(Diagram), legend: view()) {
  <div class="plots">
    for up in Oxide.all {
      if up != @across { <Plot up={up} is_worst={worst == up} marks={marks}/> }
    }
    <Key>legend()</Key>
    <RockPicker/>
  </div>
}

view Plot(up: Oxide, is_worst: Bool, marks: view(Diagram)) {
  live frame = diagram.variation_frame(bench.markers.map(marker => marker.composition), @across, up)

  <figure class="plot" class.worst-plot={is_worst} data-oxide={up}>
    <figcaption>
      <b>{up.formula}</b>
      <small>"against {@across.formula}"</small>
      if is_worst { <span class="flag">"Worst"</span> }
    </figcaption>
    <svg viewBox="0 0 220 190" role="img" aria-label="{up.formula} against {@across.formula}">
      <Axes frame={@frame}/>
      <Inside frame={@frame}>marks(:variation(@frame, @across, up))</Inside>
    </svg>
  </figure>
}

view Key(children: view()) {
  <div class="key">
    <label>
      "Plot against"
      <select value={edit @across}>
        for oxide in Oxide.all {
          <option value={oxide.name}>"{oxide.formula}, {oxide.meaning}"</option>
        }
      </select>
    </label>
    <ul>
      <li><i class="key-rock"></i>"A rock, in wt%"</li>
      children()
    </ul>
  </div>
}

// This does for the keyboard what pointing at a rock does.
view RockPicker() {
  <div class="picker">
    <label>
      "Pick out"
      <select value={pointing.picked?.name else ""} on.change={pointing.pick_rock(value)}>
        <option value="">"No rock"</option>
        for marker in bench.markers { <option value={marker.name}>{marker.name}</option> }
      </select>
    </label>
    if pointing.picked?.composition is some(rock) {
      for oxide in Oxide.all {
        <span>"{rock.percent(oxide).to_fixed(2)}% {oxide.formula}"</span>
      }
    }
  </div>
}
