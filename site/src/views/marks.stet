// What's drawn on every diagram: its axes, the liquid's path and the rocks.
import ../aiming
import ../bench { Marker }
import ../cooling
import ../drawing/diagram { Diagram, Frame, Signpost, outline }
import ../pointing { Pull }
import ../rules/aim { Proposal }
import ../rules/outcome { Outcome }

pub view Axes(frame: Frame) {
  <g class="axes">
    for tick in frame.across.ticks() {
      x = frame.place(tick.value, 0.0).x
      <line x1={x} x2={x} y1={frame.top} y2={frame.bottom}/>
      <text class="across" x={x} y={frame.bottom + 14.0}>{tick.label}</text>
    }
    for tick in frame.up.ticks() {
      y = frame.place(0.0, tick.value).y
      <line x1={frame.left} x2={frame.right} y1={y} y2={y}/>
      <text class="up" x={frame.left - 5.0} y={y + 3.5}>{tick.label}</text>
    }
    <rect
      x={frame.left}
      y={frame.top}
      width={frame.right - frame.left}
      height={frame.bottom - frame.top}
    />
  </g>
}

// An inner <svg> cuts off whatever strays outside the frame.
pub view Inside(frame: Frame, children: view()) {
  (width, height) = (frame.right - frame.left, frame.bottom - frame.top)

  <svg
    x={frame.left}
    y={frame.top}
    width={width}
    height={height}
    viewBox="{frame.left} {frame.top} {width} {height}"
  >
    children()
  </svg>
}

pub view Marks(diagram: Diagram) {
  if bench.outcome is some(outcome) { <LiquidPath diagram={diagram} outcome={outcome}/> }
  if aiming.proposal is some(proposal) { <ProposedPath diagram={diagram} proposal={proposal}/> }
  <RockMarks diagram={diagram} aimed_at={aiming.proposal?.rock.name}/>
  if pointing.pull is some(pull) { <PullArrow diagram={diagram} pull={pull}/> }
  if cooling.is_partway and cooling.liquid is some(liquid) {
    at = diagram.place(liquid)
    <circle class="droplet" cx={at.x.round_to(1)} cy={at.y.round_to(1)} r="6"/>
  }
}

view LiquidPath(diagram: Diagram, outcome: Outcome) {
  if outcome.fit is some(fit) {
    for pairing in fit.pairings {
      ends = [diagram.place(pairing.rock), diagram.place(pairing.liquid)]
      <polyline class="tie" points={outline(ends)}/>
    }
  }
  for layer in 0..outcome.run.layers.size {
    leg = outcome.leg(layer)
    end = diagram.place(leg[leg.size - 1])
    <g class="stage-{layer + 1}">
      <polyline class="leg" points={diagram.line(leg)}/>
      <circle class="leg-end" cx={end.x} cy={end.y} r="2.6"/>
    </g>
  }
  if outcome.path.last() is some(last) and diagram.signpost(last) is some(signpost) {
    <g class="stage-{outcome.run.layers.size}"><PathEnd signpost={signpost}/></g>
  }
}

// The earlier stages would run as they do now, so this starts with the one that's aimed.
view ProposedPath(diagram: Diagram, proposal: Proposal) {
  end = diagram.place(proposal.proposed.liquid)

  for layer in proposal.at..proposal.outcome.run.layers.size {
    <polyline class="proposed" points={diagram.line(proposal.outcome.leg(layer))}/>
  }
  <circle class="proposed-end" cx={end.x} cy={end.y} r="2.6"/>
}

view PathEnd(signpost: Signpost) {
  Signpost { tip, degrees, label } = signpost

  <g class="path-end">
    <path
      d="M0 0L-10 -4V4Z"
      transform="translate({tip.x.to_fixed(1)} {tip.y.to_fixed(1)}) rotate({degrees.to_fixed(0)})"
    />
    <text transform="translate({label.center.x.to_fixed(1)} {label.center.y.to_fixed(1)}) rotate({label.degrees.to_fixed(0)})">
      {label.text}
    </text>
  </g>
}

pub view RockMarks(diagram: Diagram, shows_parent: Bool = true, aimed_at: Str? = none) {
  for marker in bench.markers {
    <RockMark
      diagram={diagram}
      marker={marker}
      shows_parent={shows_parent}
      is_aimed_at={aimed_at == marker.name}
    />
  }
}

view RockMark(diagram: Diagram, marker: Marker, shows_parent: Bool, is_aimed_at: Bool) {
  at = diagram.place(marker.composition)
  is_pointed_at = pointing.rock_name == marker.name

  <g
    class="rock"
    class.pointed={is_pointed_at or is_aimed_at}
    data-role={marker.role}
    data-tip={diagram.describe(marker.name, marker.composition)}
    transform="translate({at.x.to_fixed(1)} {at.y.to_fixed(1)})"
    on.pointerenter={pointing.point_at_rock(marker.name)}
    on.pointerleave={pointing.point_at_rock(none)}
  >
    <circle class="halo" r="8"/>
    if shows_parent and marker.role == :parent {
      <path class="dot" d="M0 -6.5L6.5 0L0 6.5L-6.5 0Z"/>
    } else {
      <circle class="dot" r="3.8"/>
    }
  </g>
}

// The arrow shows only a direction, so it's always the same length.
view PullArrow(diagram: Diagram, pull: Pull) {
  from = diagram.place(pull.from)
  degrees = diagram.heading(pull.from, pull.mineral) else return

  <path
    class="pull"
    data-mineral={pull.mineral}
    d="M0 -2H36V-6.5L48 0L36 6.5V2H0Z"
    transform="translate({from.x.to_fixed(1)} {from.y.to_fixed(1)}) rotate({degrees.to_fixed(0)})"
  />
}
