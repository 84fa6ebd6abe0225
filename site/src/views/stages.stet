// The controls for the model: its parent, and the minerals of each stage.
import icons { Icon }
import widgets/menus
import ../bench
import ../notebook
import ../pointing
import ../rules/melt { Stage, max_steps }
import ../rules/minerals { Mineral }
import ../rules/mix { Mix, Part, whole_share }
import ../rules/oxides { Oxide }
import ./aim_box { AimBox, AimMenu }
import ./bar_slider { BarSlider }
import ./words { grams, reason, tenths }

pub view Stages() {
  <section class="stages" aria-label="The model" tabindex="-1">
    <ParentChoice/>
    for at, stage in notebook.working.stages key at { <StageCard at={at} stage={stage}/> }
    <button
      class="add-stage"
      disabled={not notebook.working.has_room()}
      on.click={notebook.change_model(it => it.add_stage())}
    >
      <Icon name={icons.plus}/>
      "Add a stage"
    </button>
  </section>
}

view ParentChoice() {
  live chosen = bench.markers.first_where(marker => marker.role == :parent)?.name else ""

  <label class="parent">
    "Start with 100 g of"
    <select value={@chosen} on.change={notebook.change_model(it => it.parent = copy value)}>
      if bench.outcome is none { <option value="">"Choose a parent…"</option> }
      for marker in bench.markers {
        <option value={marker.name}>
          "{marker.name} ({marker.composition.percent(:mgo).to_fixed(1)}% MgO)"
        </option>
      }
    </select>
  </label>
}

view StageCard(at: Int, stage: Stage) {
  number = at + 1

  <section class="stage stage-{number}" aria-label="Stage {number}">
    <header>
      <h2>"Stage {number}"</h2>
      <AimMenu at={at}/>
      <AddMineral at={at} mix={stage.mix}/>
      <button
        class="ghost icon small"
        aria-label="Split stage {number}"
        data-tip="Split into two stages"
        disabled={not notebook.working.has_room()}
        on.click={notebook.change_model(it => it.split_stage(at))}
      >
        <Icon name={icons.scissors}/>
      </button>
      <button
        class="ghost icon small"
        aria-label="Remove stage {number}"
        data-tip="Remove this stage"
        disabled={notebook.working.stages.size == 1}
        on.click={notebook.change_model(it => it.remove_stage(at))}
      >
        <Icon name={icons.trash_2}/>
      </button>
    </header>
    <div class="control amount">
      <BarSlider
        name="Crystals in stage {number}"
        unit="g"
        tenths={stage.steps}
        most={max_steps}
        on.slide={notebook.slide(:amount(at), value)}
      >
        <b>"Crystals that sink"</b>
      </BarSlider>
    </div>
    for part in stage.mix.parts { <PartRow at={at} mix={stage.mix} part={part}/> }
    <p class="total">
      <span>
        if stage.mix.parts.size == 1 { "Add a mineral to trade shares." } else { "All minerals" }
      </span>
      <span class="sum">"{tenths(stage.mix.parts.sum(part => Int(part.share)))} %"</span>
    </p>
    <Shortfall at={at}/>
    <AimBox at={at}/>
  </section>
}

// Says why a stage made fewer crystals than it was asked for. It goes below the stage's sliders, so
// that they don't move under the pointer when it appears.
view Shortfall(at: Int) {
  run = bench.outcome?.run else return
  stop = run.stop else return
  last = run.layers.size - 1

  if at == last {
    <p class="alert warning" role="status">
      "Stopped after {grams(run.layers[at].steps)}: {reason(stop)}."
    </p>
  } else if at > last {
    <p class="unreached">"Not reached, since stage {last + 1} stopped."</p>
  }
}

view PartRow(at: Int, mix: Mix, part: Part) {
  live mineral = part.mineral
  live name = "{part.mineral.label} in stage {at + 1}"

  fn toggle_hold() {
    (stage, chosen, is_held) = (at, part.mineral, not part.is_held)
    notebook.change_model(it => it.stages[stage].mix.hold(chosen, is_held))
  }

  <div
    class="control part"
    data-mineral={@mineral}
    on.pointerenter={pointing.point_at_mineral(at, @mineral)}
    on.pointerleave={pointing.leave_mineral()}
    on.focusin={pointing.point_at_mineral(at, @mineral)}
    on.focusout={pointing.leave_mineral()}
  >
    <BarSlider
      name={@name}
      unit="%"
      tenths={part.share}
      most={whole_share}
      is_disabled={not mix.can_trade(@mineral)}
      on.slide={notebook.slide(:share(at, @mineral), value)}
    >
      {@mineral.label}
      <small>{@mineral.variety}</small>
    </BarSlider>
    <button
      class="ghost icon small"
      aria-label="Hold {@name}"
      aria-pressed={part.is_held}
      data-tip="Hold this share while you trade the others"
      on.click={toggle_hold()}
    >
      <Icon name={if part.is_held { icons.lock } else { icons.lock_open }}/>
    </button>
    <button
      class="ghost icon small"
      aria-label="Remove {@name}"
      disabled={mix.parts.size == 1}
      on.click={notebook.change_model(it => it.stages[at].mix.remove(part.mineral))}
    >
      <Icon name={icons.x}/>
    </button>
  </div>
}

view AddMineral(at: Int, mix: Mix) {
  live absent = Mineral.all.filter(mineral => mix.position_of(mineral) is none)

  <menus.Menu
    class="ghost small"
    aria-label="Add a mineral to stage {at + 1}"
    disabled={@absent.is_empty()}
  >
    view label() {
      <Icon name={icons.plus}/>
      "Mineral"
    }
    for mineral in @absent {
      <menus.MenuItem
        aria-label={mineral.label}
        on.click={notebook.change_model(it => it.stages[at].mix.add(mineral))}
      >
        <i class="swatch" data-mineral={mineral}></i>
        {mineral.label}
        <small class="rich-in">{main_oxides(mineral)}</small>
      </menus.MenuItem>
    }
  </menus.Menu>
}

// The oxides that make up a twentieth or more of a mineral, with the largest first.
fn main_oxides(mineral: Mineral) -> Text {
  Oxide.all
    .filter(oxide => mineral.content(oxide) >= 500)
    .sorted_by(oxide => -mineral.content(oxide))
    .map(oxide => Text(oxide.formula))
    .join(" ")
}
