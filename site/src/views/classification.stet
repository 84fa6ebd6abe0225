// The two diagrams that geologists use to name lavas and to tell one kind of series from another.
import ../drawing/diagram { in_triangle, outline, tas_frame }
import ../rules/naming { Kind }
import ./marks { Axes, Inside, Marks }

// Where each field's name is written, as silica and alkalis.
table label_spot(kind: Kind) -> (F64, F64) {
  :picrobasalt             => (43.0, 1.2)
  :basalt                  => (48.5, 1.2)
  :basaltic_andesite       => (54.5, 1.7)
  :andesite                => (60.0, 1.2)
  :dacite                  => (68.5, 1.2)
  :rhyolite                => (73.5, 10.5)
  :trachybasalt            => (48.8, 5.4)
  :basaltic_trachyandesite => (52.9, 7.4)
  :trachyandesite          => (57.6, 8.7)
  :trachyte                => (64.5, 10.8)
  :basanite                => (44.3, 6.6)
  :phonotephrite           => (48.9, 9.2)
  :tephriphonolite         => (52.9, 11.4)
  :phonolite               => (57.5, 13.6)
}

// Roughly where Irvine and Baragar (1971) divide the two series, as alkalis, iron and magnesium.
const dividing_line = [
  (62.0, 33.0, 5.0),
  (50.0, 41.0, 9.0),
  (38.0, 49.0, 13.0),
  (30.0, 53.0, 17.0),
  (24.0, 54.0, 22.0),
  (18.0, 50.0, 32.0),
  (14.0, 43.0, 43.0),
  (11.0, 36.0, 53.0),
]

pub view Classification() {
  <div class="classification">
    <TasDiagram/>
    <AfmDiagram/>
  </div>
}

view TasDiagram() {
  <figure class="panel tas">
    <figcaption>
      <b>"Na₂O + K₂O"</b> <small>"against SiO₂, which gives a lava its name"</small>
    </figcaption>
    <svg viewBox="0 0 640 330" role="img" aria-label="Total alkalis against silica">
      <Axes frame={tas_frame}/>
      <Inside frame={tas_frame}>
        for kind in Kind.all { <Field kind={kind}/> }
        <Marks diagram={:tas}/>
      </Inside>
    </svg>
  </figure>
}

view Field(kind: Kind) {
  (silica, alkalis) = label_spot(kind)
  spot = tas_frame.place(silica, alkalis)

  <polygon
    class="field"
    points={outline(naming.corners(kind).map(((x, y)) => tas_frame.place(x, y)))}
  />
  for line, word in kind.label.split(' ').list() key line {
    <text class="field-name" x={spot.x} y={spot.y + 11.0 * F64(line)}>{word}</text>
  }
}

view AfmDiagram() {
  <figure class="panel afm">
    <svg viewBox="0 0 340 300" role="img" aria-label="Alkalis, iron and magnesium">
      <polygon
        class="field"
        points={outline([
          in_triangle(1.0, 0.0, 0.0), in_triangle(0.0, 1.0, 0.0), in_triangle(0.0, 0.0, 1.0),
        ])}
      />
      <polyline
        class="field divide"
        points={outline(dividing_line.map(((a, f, m)) => in_triangle(a, f, m)))}
      />
      <text class="corner" x="170" y="14">"FeO"</text>
      <text class="corner" x="44" y="296">"Na₂O + K₂O"</text>
      <text class="corner" x="314" y="296">"MgO"</text>
      <text class="field-name" x="170" y="88">"tholeiitic"</text>
      <text class="field-name" x="170" y="250">"calc-alkaline"</text>
      <Marks diagram={:afm}/>
    </svg>
    <figcaption>
      <b>"Which way does the iron go?"</b>
      <p>
        "A dry, tholeiitic magma grows rich in iron before magnetite appears, so its path arches toward the top. A wet, calc-alkaline one loses iron early, and heads straight for the alkalis."
      </p>
    </figcaption>
  </figure>
}
