// A cutaway of the volcano, in which the model's crystals sink and pile up in layers.
import icons { Icon }
import ../bench
import ../cooling
import ../drawing/crystals { habit, level }
import ../rules/melt { Layer, parent_steps }
import ../rules/naming
import ./words { grams }

// This outlines the chamber and the pipe that rises from it.
const hollow = "M42 196Q18 196 18 172V104Q18 76 62 73L126 71Q135 69 136 54L137 24H143L144 54Q145 69 154 71L218 73Q262 76 262 104V172Q262 196 238 196Z"

const sinking_count = 9

pub view Chamber() {
  <section class="chamber" aria-label="The magma chamber">
    <Cutaway/>
    if cooling.liquid is some(liquid) {
      <div class="replay">
        <PlayButton/>
        <input
          type="range"
          aria-label="Follow the cooling"
          aria-valuetext="{grams(cooling.step)} crystallized"
          min="0"
          max={cooling.last_step}
          value={cooling.step}
          on.input={cooling.go_to(value)}
        />
      </div>
      <p class="left">
        <b>"{grams(parent_steps - cooling.step)} of {naming.name_of(liquid)}"</b>
        " liquid, with {liquid.percent(:sio2).to_fixed(1)}% SiO₂"
      </p>
    }
  </section>
}

view PlayButton() {
  live is_playing = cooling.play.running

  <button
    class="icon small"
    aria-label={if @is_playing { "Pause the cooling" } else { "Play the cooling" }}
    disabled={cooling.last_step == 0}
    on.click={if @is_playing { cooling.play.stop() } else { cooling.play() }}
  >
    <Icon name={if @is_playing { icons.pause } else { icons.play }}/>
  </button>
}

view Cutaway() {
  // The liquid fades from yellow to a dull red as it cools.
  live heat = 1.0 - F64(cooling.step) / F64(parent_steps)

  <svg
    viewBox="0 0 280 206"
    role="img"
    aria-label="Layers of crystals under the liquid"
    style.--heat="{@heat.round_to(2)}"
  >
    <linearGradient id="melt" x1="0" y1="0" x2="0" y2="1">
      <stop class="melt-top" offset="0"/>
      <stop class="melt-bottom" offset="0.75"/>
    </linearGradient>
    <linearGradient id="dusk" x1="0" y1="0" x2="0" y2="1">
      <stop stop-color="#232a52" offset="0"/>
      <stop stop-color="#9a5560" offset="1"/>
    </linearGradient>
    <rect x="10" y="20" width="260" height="180" fill="url(#melt)"/>
    if bench.outcome is some(outcome) {
      <Sinking layers={outcome.run.layers}/>
      <Pile layers={outcome.run.layers}/>
    }
    <path
      fill="url(#dusk)"
      d="M0 0H280V56L205 52Q170 44 150 22L143 25H137L130 22Q110 44 75 52L0 56Z"
    />
    <circle class="plume" cx="140" cy="17" r="9"/>
    <path
      class="country-rock"
      d="M0 55L75 51Q110 43 130 21L137 24H143L150 21Q170 43 205 51L280 55V206H0Z{hollow}"
    />
    if bench.outcome is some(outcome) { <StageBands layers={outcome.run.layers}/> }
  </svg>
}

view Pile(layers: [Layer]) {
  top = level(cooling.step)

  <rect class="mush" x="10" y={top} width="260" height={200.0 - top}/>
  <g class="pile">
    for crystal in crystals.pile(layers, cooling.step) {
      <polygon
        class="crystal"
        data-mineral={crystal.mineral}
        points={habit(crystal.mineral)}
        transform="translate({crystal.at.x.round_to(1)} {crystal.at.y.round_to(1)}) rotate({crystal.turn})"
      />
    }
  </g>
}

// These drift down from the roof, and vanish behind the pile.
view Sinking(layers: [Layer]) {
  mix = crystals.mix_at(layers, cooling.step) else return

  for number in 0..sinking_count {
    mineral = crystals.pick(mix, number)
    <g transform="translate({36 + number * 26} 66)">
      <polygon
        class="crystal sinking"
        data-mineral={mineral}
        points={habit(mineral)}
        style.animation-delay="{-(number * 4 % sinking_count)}s"
      />
    </g>
  }
}

// A band on the wall shows how thick each stage's layer is.
view StageBands(layers: [Layer]) {
  for at, layer in layers key at {
    start = melt.steps_in(layers[..at])
    (bottom, top) = (level(min(start, cooling.step)), level(min(start + layer.steps, cooling.step)))
    <rect
      class="band stage-{at + 1}"
      x="268"
      y={top.round_to(1)}
      width="5"
      height={(bottom - top).round_to(1)}
    />
  }
}
