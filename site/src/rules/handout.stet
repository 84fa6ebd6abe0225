// A file that carries a series and its explanations from one team's laptop to another's.
import json { Json }
import ./rock { Name, Rock }
import ./series { Explanation, Series, is_same_name }

pub data Handout { name: Name, about: Text, rocks: List<Rock>, explanations: List<Explanation> }

pub Handout is Json { is_saved = true }

pub fn Handout.new(series: Series) -> Handout {
  Handout {
    name: series.name,
    about: series.about,
    rocks: series.rocks,
    explanations: series.explanations,
  }
}

// Teams that typed in the same samples may have called the place different things.
fn Handout.has_rocks_of(self, series: Series) -> Bool {
  not @rocks.is_empty() and @rocks.all(rock => series.has_rock(rock.name))
}

// Adds the explanations to the series that they're about, and returns its position. That series
// keeps its own analyses. If there's none, the handout becomes a new series.
pub fn Handout.file_in(self, edit shelf: List<Series>, open: Int) -> Int {
  named = shelf.find_where(series => is_same_name(series.name, @name))
  home = if is_same_name(shelf[open].name, @name) or @has_rocks_of(shelf[open]) {
    open
  } else {
    named else shelf.size
  }

  if home == shelf.size { shelf.push(Series { name: @name, about: @about }) }
  edit series = shelf[home]
  if series.rocks.is_empty() { series.take_in(@rocks) }
  for explanation in @explanations { series.keep(respelled(explanation, series.rocks)) }
  home
}

// The other team may have written the parent's name in different letters, as "rr-1" for "RR-1".
fn respelled(take explanation: Explanation, rocks: [Rock]) -> Explanation {
  if rocks.first_where(rock => is_same_name(rock.name, explanation.model.parent)) is some(parent) {
    explanation.model.parent = parent.name
  }

  explanation
}
