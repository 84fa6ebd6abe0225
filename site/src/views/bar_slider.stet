// A slider that's drawn as a labeled bar, with a field beside it for typing an exact number.
import ./words { Tenths }

type Entry = Tenths where 0 <= it <= 100, "Enter a number from 0 to 100, with one decimal at most."

// `tenths` and `most` count tenths of the unit. The bar takes its color from the variable --bar.
pub view BarSlider(
  name: Str,
  unit: Str,
  tenths: Int,
  most: Int,
  is_disabled: Bool = false,
  children: view(),
  on.slide: Int,
) {
  live entry = Entry(Tenths.units(tenths))

  <div class="bar" style.--filled="{F64(tenths) * 100.0 / F64(most)}%">
    <input
      type="range"
      aria-label={name}
      min="0"
      max="{Tenths.units(most)}"
      step="0.1"
      disabled={is_disabled}
      value={@entry}
      on.input={on.slide(value.units)}
    />
    <span class="caption" aria-hidden="true">children()</span>
  </div>
  <span class="exact">
    <input
      inputmode="decimal"
      aria-label="{name}, in {unit}"
      disabled={is_disabled}
      value={@entry}
      on.change={on.slide(value.units)}
    />
    <span aria-hidden="true">{unit}</span>
  </span>
}
