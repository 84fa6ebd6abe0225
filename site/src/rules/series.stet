// A series of lavas from one place, with the model that's being worked on and the teams' saved
// ones.
import json { Json }
import ./model { Model }
import ./outcome { keeps_outcome, unticked_rocks_change_no_outcome }
import ./oxides { Oxide }
import ./rock { Name, Rock, is_named_in, is_same_name }

pub data Explanation { team: Name, idea: Name, model: Model }

// Another team may have written the parent's name in different letters, as "rr-1" for "RR-1".
pub fn Explanation.is_same_as(self, other: Explanation) -> Bool {
  @team == other.team
    and @idea == other.idea
    and @model.stages == other.model.stages
    and is_same_name(@model.parent, other.model.parent)
}

pub spec fn Explanation.is_among(self, explanations: [Explanation]) -> Bool {
  any saved in explanations { saved == self or saved.is_same_as(self) }
}

pub data Series {
  name: Name,
  about: Text = "",
  rocks: List<Rock> = [],
  model: Model = Model.first_try(),
  explanations: List<Explanation> = [],
}

pub Series is Json

pub fn Series.has_rock(self, name: Str) -> Bool {
  @rocks.any(rock => is_same_name(rock.name, name))
}

// Adds a rock with nothing entered, under a name that's free.
pub fn Series.add_blank_rock(edit self) {
  var number = @rocks.size + 1
  while @has_rock("Rock {number}") { number += 1 }
  @rocks.push(Rock { name: "Rock {number}" })
}

// A rock that's here already keeps its name and its place in the score, and gets the new analysis.
pub fn Series.take_in(edit self, arrivals: [Rock]) {
  claim identical(self, Series { ..old self, rocks: @rocks })
  claim @rocks.size >= old @rocks.size
  claim every at, before in old @rocks {
    @rocks[at].name == before.name and @rocks[at].is_counted == before.is_counted
  }

  // Only a rock that the table names can lose its analysis.
  claim every at, before in old @rocks {
    @rocks[at] == before or arrivals.any(arrival => is_same_name(before.name, arrival.name))
  }

  // Every rock in the table arrives, and the last one's analysis is there as it was given.
  claim every arrival in arrivals { is_named_in(@rocks, arrival.name) }
  claim if arrivals.last() is some(last) {
    any rock in @rocks {
      rock == Rock { ..last, name: rock.name, is_counted: rock.is_counted }
    }
  }

  for arrival in arrivals {
    if edit @rocks.first_where(rock => is_same_name(rock.name, arrival.name)) is some(rock) {
      rock = Rock { ..arrival, name: rock.name, is_counted: rock.is_counted }
    } else {
      @rocks.push(arrival)
    }
  }
}

// Adds the rocks whose names aren't here yet. They're unticked, so that no score changes.
pub fn Series.add_unticked(edit self, arrivals: [Rock]) {
  claim identical(self, Series { ..old self, rocks: @rocks })
  claim @rocks.size >= old @rocks.size and @rocks[..old @rocks.size] == old @rocks
  claim every arrival in arrivals { is_named_in(@rocks, arrival.name) }
  claim every model: Model { keeps_outcome(old @rocks, @rocks, model) } by {
    unticked_rocks_change_no_outcome(old @rocks, @rocks, model)
  }

  claim every at in old @rocks.size..@rocks.size {
    (any arrival in arrivals { @rocks[at] == Rock { ..arrival, is_counted: false } })
      and every earlier in 0..at { not is_same_name(@rocks[earlier].name, @rocks[at].name) }
  }

  for arrival in arrivals {
    if not @has_rock(arrival.name) { @rocks.push(Rock { ..arrival, is_counted: false }) }
  }
}

pub fn Series.remove_rock(edit self, name: Str) {
  claim identical(self, Series { ..old self, rocks: @rocks })
  claim every before in old @rocks { @rocks.has(before) == (before.name != name) }

  @rocks.retain(rock => rock.name != name)
}

pub fn Series.count_rock(edit self, name: Str, is_counted: Bool) {
  if edit @rocks.first_where(rock => rock.name == name) is some(rock) {
    rock.is_counted = is_counted
  }
}

// `before` is the rock as the student saw it, and it may have changed since.
pub data Correction { before: Rock, after: Rock }

fn Correction.applied_to(self, rock: Rock) -> Rock {
  claim result.name == @after.name and result.is_counted == rock.is_counted

  // Only the figures that were typed change.
  claim every oxide: Oxide {
    if @after.percent(oxide) == @before.percent(oxide) {
      result.percent(oxide) == rock.percent(oxide)
    } else {
      result.percent(oxide) == @after.percent(oxide)
    }
  }

  corrected = Rock.analyzed(@after.name, oxide => {
    typed = @after.percent(oxide)
    if typed == @before.percent(oxide) { rock.percent(oxide) } else { typed }
  })

  Rock { ..corrected, is_counted: rock.is_counted }
}

pub data NameTaken { name: Text }

// Makes all the corrections at once, so two rocks can swap names, or else makes none. Ticks and
// parents stay with their rocks, and `former_rows` says which rock is which.
pub fn Series.correct(edit self, corrections: [Correction]) {
  claim if fails { identical(self, old self) }
  claim @name == old @name and @about == old @about
  claim @rocks.size == old @rocks.size and @explanations.size <= old @explanations.size
  claim every at, before in old @rocks {
    if succeeds and corrections.any(each => each.before.name == before.name) {
      any each in corrections {
        each.before.name == before.name
          and @rocks[at] == Rock { ..each.applied_to(before), is_counted: @rocks[at].is_counted }
      }
    } else {
      @rocks[at] == before
    }
  }

  claim if succeeds { keeps_ticks(old @rocks, @rocks) }

  // If the same rocks are there afterward, in any order, no tick moves and no parent changes.
  claim if succeeds and are_same_rocks(old @rocks, @rocks) {
    every after in @rocks {
      any before in old @rocks {
        is_same_name(before.name, after.name) and before.is_counted == after.is_counted
      }
    }
  }

  claim if succeeds and are_same_rocks(old @rocks, @rocks) {
    @model == old @model or is_same_name(@model.parent, old @model.parent)
  }

  claim if succeeds and are_same_rocks(old @rocks, @rocks) {
    every before in old @explanations { before.is_among(@explanations) }
  }

  claim if succeeds { @model == followed(old @model, old @rocks, @rocks) }
  claim every before in old @explanations {
    if succeeds {
      after = Explanation { ..before, model: followed(before.model, old @rocks, @rocks) }
      after.is_among(@explanations)
    }
  }

  typed = @rocks.map(rock => correction_for(corrections, rock.name)?.applied_to(rock) else rock)
  for at, rock in typed {
    if typed[..at].any(other => is_same_name(other.name, rock.name)) {
      fail NameTaken { name: rock.name }
    }
  }

  rocks = with_own_ticks(@rocks, typed)
  @model = followed(@model, @rocks, rocks)

  // A renaming can make two explanations the same, and then just one is kept.
  renamed =
    @explanations.map(saved => Explanation { ..saved, model: followed(saved.model, @rocks, rocks) })
  @explanations.clear()
  @keep_all(renamed)
  @rocks = rocks
}

// A rock keeps its tick, even if it's renamed, and one that's added is ticked.
spec fn keeps_ticks(before: [Rock], after: [Rock]) -> Bool {
  every at, rock in after {
    if is_renaming(before, after) {
      rock.is_counted == before[at].is_counted
    } else if is_named_in(before, rock.name) {
      any same in before {
        is_same_name(same.name, rock.name) and same.is_counted == rock.is_counted
      }
    } else if is_named_in(after, before[at].name) {
      rock.is_counted
    } else {
      rock.is_counted == before[at].is_counted
    }
  }
}

fn with_own_ticks(before: [Rock], after: [Rock]) -> List<Rock> {
  require after.size == before.size
  claim result.size == after.size and keeps_ticks(before, result)
  claim every at, rock in after {
    result[at] == Rock { ..rock, is_counted: result[at].is_counted }
      and (rock != before[at] or result[at] == rock)
  }

  rows = former_rows(before, after)
  ticked = List.filled_by(after.size, at => {
    Rock {
      ..after[at],
      is_counted: if rows[at] is some(row) { before[row].is_counted } else { true },
    }
  })

  prove every at, rock in after {
    ticked[at].name == rock.name
      and every oxide: Oxide { ticked[at].percent(oxide) == rock.percent(oxide) }
  }

  prove are_all_among(before, ticked) == are_all_among(before, after)
  prove are_all_among(ticked, before) == are_all_among(after, before)
  prove is_renaming(before, ticked) == is_renaming(before, after)
  ticked
}

// They may be in any order, and have any ticks.
spec fn are_same_rocks(before: [Rock], after: [Rock]) -> Bool {
  are_all_among(before, after) and are_all_among(after, before)
}

spec fn are_all_among(rocks: [Rock], others: [Rock]) -> Bool {
  every rock in rocks {
    any other in others {
      rock.has_figures_of(other) and is_same_name(rock.name, other.name)
    }
  }
}

// If two rocks have one analysis, swapping their rows looks just like swapping their names. It's
// taken for a change of order, since that must never move a tick.
spec fn is_renaming(before: [Rock], after: [Rock]) -> Bool {
  (every at, rock in before { rock.has_figures_of(after[at]) })
    and not are_same_rocks(before, after)
}

fn correction_for(corrections: [Correction], name: Str) -> read Correction? {
  corrections.first_where(correction => correction.before.name == name)
}

// Gives the row that each rock was in before an edit, or none for a rock that the edit added.
pub fn former_rows(before: [Rock], after: [Rock]) -> List<Size?> {
  require after.size == before.size
  claim result.size == after.size
  claim every at, rock in after {
    if is_renaming(before, after) or rock.name == before[at].name {
      result[at] == at
    } else if is_named_in(before, rock.name) {
      result[at] is some(row) and row < before.size and is_same_name(before[row].name, rock.name)
    } else if is_named_in(after, before[at].name) {
      result[at] is none
    } else {
      result[at] == at
    }
  }

  keeps_rows = changes_only_names(before, after)
  List.filled_by(after.size, at => if keeps_rows { at } else { row_by_name(after, at, before) })
}

fn changes_only_names(before: [Rock], after: [Rock]) -> Bool {
  require after.size == before.size
  claim result == is_renaming(before, after)

  for at, rock in before {
    if not rock.has_figures_of(after[at]) { return false }
  }

  not (has_all(before, after) and has_all(after, before))
}

fn has_all(rocks: [Rock], wanted: [Rock]) -> Bool {
  wanted.all(
    rock => rocks.any(other => rock.has_figures_of(other) and is_same_name(rock.name, other.name))
  )
}

// Finds `rocks[at]` on the other side of an edit, which may be before it or after it. It's the rock
// with that name, or else the one in its row if that one's name isn't on this side.
fn row_by_name(rocks: [Rock], at: Size, others: [Rock]) -> Size? {
  if is_same_name(others[at].name, rocks[at].name) { return at }
  if row_named(others, rocks[at].name) is some(row) { return row }
  if row_named(rocks, others[at].name) is none { at } else { none }
}

fn row_named(rocks: [Rock], name: Str) -> Size? {
  rocks.find_where(rock => is_same_name(rock.name, name))
}

// It has the same stages, and its parent has a new name only if that rock was renamed.
fn followed(model: Model, old_rocks: [Rock], rocks: [Rock]) -> Model {
  require rocks.size == old_rocks.size
  claim result.stages == model.stages
  claim if row_named(old_rocks, model.parent) is some(at) {
    is_renamed = is_renaming(old_rocks, rocks)
      or not (is_named_in(rocks, model.parent) or is_named_in(old_rocks, rocks[at].name))
    if is_renamed {
      result.parent == rocks[at].name
    } else {
      is_same_name(result.parent, model.parent)
    }
  } else {
    result == model
  }

  at = row_named(old_rocks, model.parent) else return model
  now = if changes_only_names(old_rocks, rocks) {
    at
  } else {
    row_by_name(old_rocks, at, rocks) else return model
  }

  Model { ..copy model, parent: rocks[now].name }
}

pub fn Series.has_explanation(self, explanation: Explanation) -> Bool {
  @explanations.any(saved => saved.is_same_as(explanation))
}

// Nothing that's saved is ever replaced. Returns false if this explanation is saved already.
pub fn Series.keep(edit self, explanation: Explanation) -> ignorable Bool {
  claim result == not (old @explanations).any(saved => saved.is_same_as(explanation))
  claim identical(self, Series { ..old self, explanations: @explanations })
  claim @explanations == if result { old @explanations + [explanation] } else { old @explanations }

  if @has_explanation(explanation) { return false }
  @explanations.push(explanation)
  true
}

pub fn Series.keep_all(edit self, arrivals: [Explanation]) {
  claim identical(self, Series { ..old self, explanations: @explanations })
  claim old @explanations.size <= @explanations.size <= old @explanations.size + arrivals.size
  claim every at, before in old @explanations { @explanations[at] == before }
  claim every arrival in arrivals { arrival.is_among(@explanations) }

  for at, arrival in arrivals {
    invariant every done in arrivals[..at] { done.is_among(@explanations) }

    @keep(arrival)
  }
}
