// The score, the worst-matched oxide, and how far off each of the others is.
import ../bench
import ../rules/fit { Fit, Score }
import ../rules/oxides { Oxide }
import ./hint_box { HintBox, HintButton }
import ./save_explanation { SaveButton }
import ./words { tenths }

// A bar is full at this many tolerances, or at the worst miss if that's more.
const least_full_bar = 6.0

table remark(score: Score) -> Str {
  0..=199   => "Far from the rocks"
  200..=499 => "On the trail"
  500..=799 => "Getting close"
  800..=949 => "A good match"
  else      => "A superb match"
}

pub view Verdict() {
  <section class="verdict panel" aria-label="The fit">
    if bench.fit is some(found) {
      <Dial score={found.score()} rocks={found.pairings.size}/>
      <Worst fit={found}/>
      <Misses fit={found}/>
    } else if bench.outcome is none {
      <p class="muted">"There's no score until you choose a parent."</p>
    } else {
      <p class="muted">"There's no score until there's a rock to match, besides the parent."</p>
    }
    <div>
      <div class="buttons">
        <HintButton/>
        <SaveButton/>
      </div>
      <HintBox/>
    </div>
  </section>
}

view Dial(score: Score, rocks: Int) {
  <div class="score">
    <div class="dial" class.good={score >= 800} style.--scored="{F64(score) / 10.0}%">
      <b>{tenths(score)}</b>
      <small>"of 100"</small>
    </div>
    <div>
      <h2>{remark(score)}</h2>
      <small class="counted">"Scored on {rocks.with_noun("rock", "rocks")}"</small>
    </div>
  </div>
}

view Worst(fit: Fit) {
  oxide = fit.worst_oxide()
  percent = fit.typical_miss(oxide) * oxide.tolerance_percent()

  <p class="worst">
    if fit.misfit_in(oxide) == 0 {
      "Every oxide matches exactly."
    } else {
      "Worst match: "
      <b>"{oxide.formula} ({oxide.meaning})"</b>
      ". The liquid is typically {percent.to_fixed(2)} wt% off"
      if not fit.is_beyond_tolerance(oxide) {
        ", which is within tolerance."
      } else {
        match fit.lean_in(oxide) {
          :too_rich => ", and too rich in it overall."
          :too_poor => ", and too poor in it overall."
          :even => ", too rich for some rocks and too poor for others."
        }
      }
    }
  </p>
}

view Misses(fit: Fit) {
  full_bar = max(least_full_bar, fit.typical_miss(fit.worst_oxide()))

  <ul
    class="misses"
    aria-label="Typical miss, in tolerances"
    style.--tolerance="{100.0 / full_bar}%"
  >
    for oxide in Oxide.all {
      miss = fit.typical_miss(oxide)
      <li
        class.beyond={fit.is_beyond_tolerance(oxide)}
        class.worst-oxide={bench.worst_miss == oxide}
      >
        <span>{oxide.formula}</span>
        <span class="track">
          <i style.width="{miss / full_bar * 100.0}%"></i>
        </span>
        <span class="times">"{miss.to_fixed(1)}×"</span>
      </li>
    }
  </ul>
  <small class="muted">"The line marks each oxide's tolerance."</small>
}
