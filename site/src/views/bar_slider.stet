// A slider that's drawn as a labeled bar, with a field beside it for typing an exact number.
import ./words { Tenths }

type Entry = Tenths where 0 <= it <= 100, "Enter a number from 0 to 100, with one decimal at most."

// The browser sets a slider as a finger lands on it, before it's known whether that finger means to
// scroll. So the setting is held back until the finger lifts or moves sideways. A pen scrolls too.
type Gesture = direct | undecided(start: Landing) | scrolling
data Landing { pointer: Int, x: F64, y: F64, held_back: Int? = none }

// A finger has shown its direction after this many pixels. Chromium begins to scroll after 15 at
// most.
const deciding_distance = 16.0

// `tenths` and `most` count tenths of the unit. The bar takes its color from the variable --bar.
pub view BarSlider(
  name: Str,
  unit: Str,
  tenths: Int,
  most: Int,
  is_disabled: Bool = false,
  children: view(),
  on.slide: Int,
) {
  live entry = Entry(Tenths.units(tenths))
  var gesture = Gesture.direct

  fn take_setting(setting: Int) {
    match copy @gesture {
      :direct => on.slide(setting)
      :undecided(start) => @gesture = :undecided(Landing { ..start, held_back: setting })
      :scrolling => {}
    }
  }

  fn land(event: PointerEvent) {
    start = Landing { pointer: event.id, x: event.client_x, y: event.client_y }
    @gesture = if event.touch or event.pen { :undecided(start) } else { :direct }
  }

  fn move(event: PointerEvent) {
    :undecided(start) = @gesture else return
    (across, down) = ((event.client_x - start.x).abs(), (event.client_y - start.y).abs())
    if event.id != start.pointer or max(across, down) < deciding_distance { return }
    if across > down { let_slide() } else { @gesture = :scrolling }
  }

  fn let_slide() {
    if replace(edit @gesture, :direct) is :undecided(start) and start.held_back is some(setting) {
      on.slide(setting)
    }
  }

  <div class="bar" style.--filled="{F64(tenths) * 100.0 / F64(most)}%">
    <input
      type="range"
      aria-label={name}
      min="0"
      max="{Tenths.units(most)}"
      step="0.1"
      disabled={is_disabled}
      value={@entry}
      on.input={take_setting(value.units)}
      on.pointerdown={land(event)}
      on.pointermove={move(event)}
      on.pointerup={let_slide()}
      on.pointercancel={@gesture = :scrolling}
      on.touchend={@gesture = :direct}
      on.touchcancel={@gesture = :direct}
      on.keydown={@gesture = :direct}
    />
    <span class="caption" aria-hidden="true">children()</span>
  </div>
  <span class="exact">
    <input
      inputmode="decimal"
      aria-label="{name}, in {unit}"
      disabled={is_disabled}
      value={@entry}
      on.change={on.slide(value.units)}
    />
    <span aria-hidden="true">{unit}</span>
  </span>
}
