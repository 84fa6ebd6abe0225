// Aims a stage at a rock, and shows what's proposed for it.
import icons { Icon }
import widgets/menus
import ../aiming
import ../rules/aim { Obstacle, Proposal }
import ../rules/fit { Sample, typical_miss_for }
import ../rules/minerals { Mineral }
import ./words { grams, reason, signed, tenths }

// With this many minerals, a good match says little.
const many_minerals = 7

pub view AimMenu(at: Size) {
  live is_barred = aiming.obstacle(at) is not none

  <menus.Menu
    id="aim-{at}"
    class="ghost small"
    aria-label="Aim stage {at + 1} at…"
    aria-describedby={if @is_barred { "no-aim-{at}" } else { none }}
    disabled={@is_barred}
  >
    view label() { "Aim at…" }
    for rock in aiming.targets {
      <menus.MenuItem on.click={show_proposal(at, rock, [])}>{rock.name}</menus.MenuItem>
    }
  </menus.Menu>
}

fn show_proposal(at: Size, rock: Sample, added: [Mineral]) {
  aiming.aim_at(at, rock, added)
  Window.scroll_into_view("proposal")
  Window.focus("proposal")
}

// This goes below the stage's sliders, so that they don't move under the pointer as it goes.
pub view AimBox(at: Size) {
  if aiming.obstacle(at) is some(obstacle) {
    <p id="no-aim-{at}" class="no-aim">"Can't be aimed {excuse(obstacle)}."</p>
  } else if aiming.proposal is some(proposal) and proposal.at == at {
    <ProposalCard proposal={proposal}/>
  }
}

fn excuse(obstacle: Obstacle) -> Text {
  match obstacle {
    :no_parent => "until you choose a parent"
    :no_rock => "until there's a finished rock besides the parent"
    :stopped(stage) => "while stage {stage + 1} stops early"
  }
}

view ProposalCard(proposal: Proposal) {
  fn close(is_tried: Bool) {
    Window.focus("aim-{proposal.at}")
    if is_tried { aiming.try_it() } else { aiming.dismiss() }
  }

  rock = proposal.rock.name

  <section
    id="proposal"
    class="proposal"
    aria-label="Proposal for stage {proposal.at + 1}"
    tabindex="-1"
  >
    <h3><Icon name={icons.crosshair}/>"Aimed at {rock}"</h3>
    match proposal.finding {
      :worth_trying => {}
      :nothing_closer => <p class="finding">
        "Nothing is closer to {rock} than this stage already is."
      </p>
      :leads_away => <p class="finding">"These minerals only lead away from {rock}."</p>
    }
    <Setting proposal={proposal}/>
    <Figures proposal={proposal}/>
    <Cautions proposal={proposal}/>
    <Suggestions proposal={proposal}/>
    <div class="row">
      if proposal.finding == :worth_trying {
        <button class="primary small" on.click={close(true)}>"Try it"</button>
      }
      <button class="small" on.click={close(false)}>"Dismiss"</button>
    </div>
  </section>
}

view Setting(proposal: Proposal) {
  stage = proposal.stage()

  <p class="taken">
    <b>{grams(stage.steps)}</b>
    ", which is {proposal.percent_of_liquid().to_fixed(1)}% of the stage's liquid"
  </p>
  if stage.steps > 0 {
    <ul class="shares">
      for part in stage.mix.parts {
        <li>
          <i class="swatch" data-mineral={part.mineral}></i>
          <span>
            "{part.mineral.label} "
            if part.is_held { "(held) " } else if proposal.added.has(part.mineral) { "(new) " }
          </span>
          <b>"{tenths(part.share)}%"</b>
        </li>
      }
    </ul>
  }
}

view Figures(proposal: Proposal) {
  end = proposal.proposed
  worst = end.worst_oxide()

  <dl class="figures">
    <dt>"Typical miss, m"</dt>
    <dd>"{times(proposal.now.misfit())} now, {times(end.misfit())} as proposed"</dd>
    <dt>"Σr²"</dt>
    <dd>{end.squared_residuals().to_fixed(2)}</dd>
    <dt>"Worst match"</dt>
    <dd>
      if end.residual(worst) == 0.0 {
        "Every oxide matches"
      } else {
        "{worst.formula} {signed(end.residual(worst))}, liquid − rock"
      }
    </dd>
    <dt>"Model's score"</dt>
    <dd>
      if proposal.outcome.fit is some(found) {
        "It would be {tenths(found.score())}"
      } else {
        "None, with no rock ticked to match"
      }
    </dd>
  </dl>
}

fn times(misfit: Size) -> Text { "{typical_miss_for(misfit).to_fixed(1)}×" }

view Cautions(proposal: Proposal) {
  (run, minerals) = (proposal.outcome.run, proposal.stage().mix.parts.size)

  if run.stop is some(stop) and run.layers.last() is some(last) {
    <p class="alert warning">
      "Stage {run.layers.size} would stop after {grams(last.steps)}: {reason(stop)}."
    </p>
  }
  if minerals >= many_minerals {
    <p class="alert warning">
      "So many minerals can match almost any rock. A close match with {minerals} of them shows little."
    </p>
  }
}

view Suggestions(proposal: Proposal) {
  if proposal.suggestions.is_empty() { return }

  <div class="missing" role="group" aria-labelledby="missing">
    <p id="missing">"Is a mineral missing? Each of these would lower m:"</p>
    for each in proposal.suggestions {
      <button
        class="small"
        on.click={show_proposal(proposal.at, proposal.rock, proposal.added + [each.mineral])}
      >
        <i class="swatch" data-mineral={each.mineral}></i>
        "{each.mineral.label}, to {times(each.misfit)}"
      </button>
    }
  </div>
}
