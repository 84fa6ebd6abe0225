// Crystals Out of the Melt: crystallize a magma until its leftover liquid matches a series of
// lavas.
import ./views/plots { Plots }

view Page() {
  <main>
    <h1>"Crystals Out of the Melt"</h1>
    <Plots/>
  </main>
}
