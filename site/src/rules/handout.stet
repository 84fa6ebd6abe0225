// A file that carries a series and its explanations from one team's laptop to another's.
import json { Json }
import ./model { Model }
import ./outcome { keeps_outcome }
import ./oxides { Oxide }
import ./rock { Name, Rock, is_named_in, is_same_name }
import ./series { Explanation, Series }

pub data Handout { name: Name, about: Text, rocks: List<Rock>, explanations: List<Explanation> }

pub Handout is Json { is_saved = true }

pub fn Handout.new(series: Series) -> Handout {
  Handout {
    name: series.name,
    about: series.about,
    rocks: series.rocks,
    explanations: series.explanations,
  }
}

// A name alone proves nothing, since any team may have a "Rock 1".
fn is_same_sample(ours: Rock, theirs: Rock) -> Bool {
  claim if result {
    ours.is_finished() and every oxide: Oxide {
      -oxide.tolerance
        <= ours.analysis().get(oxide) - theirs.analysis().get(oxide)
        <= oxide.tolerance
    }
  }

  is_same_name(ours.name, theirs.name) and ours.flaw() is none and is_within_tolerance(ours, theirs)
}

// This compares the figures as they were entered, and not as they're recalculated.
fn is_within_tolerance(ours: Rock, theirs: Rock) -> Bool {
  (first, second) = (ours.analysis(), theirs.analysis())
  Oxide.all.all(oxide => (first.get(oxide) - second.get(oxide)).abs() <= oxide.tolerance)
}

// Returns those of our rocks for which the file has a different analysis.
pub fn Handout.disputed(self, rocks: [Rock]) -> List<Rock> {
  claim result == rocks.filter(ours => any theirs in @rocks { disagree(ours, theirs) })

  rocks.filter(ours => @rocks.any(theirs => disagree(ours, theirs)))
}

fn disagree(ours: Rock, theirs: Rock) -> Bool {
  spec is_off = any oxide: Oxide {
    gap = ours.analysis().get(oxide) - theirs.analysis().get(oxide)
    gap > oxide.tolerance or gap < -oxide.tolerance
  }

  claim result
    == (is_same_name(ours.name, theirs.name)
      and ours.is_finished()
      and theirs.is_finished()
      and is_off)

  is_same_name(ours.name, theirs.name)
    and ours.flaw() is none
    and theirs.flaw() is none
    and not is_within_tolerance(ours, theirs)
}

// Teams that typed in the same samples may have called the place different things, and may have
// mistyped a few.
fn Handout.has_rocks_of(self, series: Series) -> Bool {
  shared = @rocks.count(theirs => series.rocks.any(ours => is_same_sample(ours, theirs)))
  @rocks.all(rock => series.has_rock(rock.name)) and 2 * shared > @rocks.size
}

// Adds the new rocks and explanations to the series that they're about, and returns its position.
// That series keeps its own analyses. If there's none, the handout becomes a new series.
pub fn Handout.file_in(self, edit shelf: List<Series>, open: Int) -> Int {
  claim 0 <= result < shelf.size and shelf.size == max(old shelf.size, result + 1)
  claim every at, before in old shelf {
    if at == result { keeps_all_of(before, shelf[at]) } else { shelf[at] == before }
  }

  // A series that the file joins has its name, or most of its analyses.
  claim if result < old shelf.size and not is_same_name((old shelf)[result].name, @name) {
    2 * @rocks.count(theirs => (old shelf)[result].rocks.any(ours => is_same_sample(ours, theirs)))
      > @rocks.size
  }

  // Every explanation in the file arrives, and there's a rock for every name in it.
  claim every explanation in @explanations { explanation.is_among(shelf[result].explanations) }
  claim every rock in @rocks { is_named_in(shelf[result].rocks, rock.name) }

  // No path or score that could be shown changes.
  claim every model: Model {
    if (old shelf).get(result) is some(before) {
      keeps_outcome(before.rocks, shelf[result].rocks, model)
    }
  }

  named = shelf.find_where(series => is_same_name(series.name, @name))
  home = if is_same_name(shelf[open].name, @name) or @has_rocks_of(shelf[open]) {
    open
  } else {
    named else shelf.size
  }

  if home == shelf.size { shelf.push(Series { name: @name, about: @about }) }
  edit series = shelf[home]
  if series.rocks.is_empty() { series.take_in(@rocks) } else { series.add_unticked(@rocks) }
  series.keep_all(@explanations)
  home
}

// A file never changes the rocks, the model or the explanations that a student already has.
spec fn keeps_all_of(before: Series, after: Series) -> Bool {
  after.name == before.name
    and after.model == before.model
    and after.rocks.size >= before.rocks.size
    and after.rocks[..before.rocks.size] == before.rocks
    and after.explanations.size >= before.explanations.size
    and every at, saved in before.explanations { after.explanations[at] == saved }
}
