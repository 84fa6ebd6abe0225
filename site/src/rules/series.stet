// A series of lavas from one place, with the model that's being worked on and the teams' saved
// ones.
import json { Json }
import ./matching { Matching, are_same_rocks, keeps_parent, keeps_ticks }
import ./model { Model }
import ./outcome { keeps_outcome, unticked_rocks_change_no_outcome }
import ./oxides { Oxide }
import ./rock { Name, Rock, is_named_in, is_same_name }

pub data Explanation { team: Name, idea: Name, model: Model }

// Another team may have written the parent's name in different letters, as "rr-1" for "RR-1".
pub fn Explanation.is_same_as(self, other: Explanation) -> Bool {
  @team == other.team
    and @idea == other.idea
    and @model.stages == other.model.stages
    and is_same_name(@model.parent, other.model.parent)
}

pub spec fn Explanation.is_among(self, explanations: [Explanation]) -> Bool {
  any saved in explanations { saved == self or saved.is_same_as(self) }
}

pub data Series {
  name: Name,
  about: Text = "",
  rocks: List<Rock> = [],
  model: Model = Model.first_try(),
  explanations: List<Explanation> = [],
}

pub Series is Json

pub fn Series.has_rock(self, name: Str) -> Bool {
  @rocks.any(rock => is_same_name(rock.name, name))
}

// Adds a rock with nothing entered, under a name that's free.
pub fn Series.add_blank_rock(edit self) {
  var number = @rocks.size + 1
  while @has_rock("Rock {number}") { number += 1 }
  @rocks.push(Rock { name: "Rock {number}" })
}

// A rock that's here already keeps its name and its place in the score, and gets the new analysis.
pub fn Series.take_in(edit self, arrivals: [Rock]) {
  claim identical(self, Series { ..old self, rocks: @rocks })
  claim @rocks.size >= old @rocks.size
  claim every at, before in old @rocks {
    @rocks[at].name == before.name and @rocks[at].is_counted == before.is_counted
  }

  // Only a rock that the table names can lose its analysis.
  claim every at, before in old @rocks {
    @rocks[at] == before or arrivals.any(arrival => is_same_name(before.name, arrival.name))
  }

  // Every rock in the table arrives, and the last one's analysis is there as it was given.
  claim every arrival in arrivals { is_named_in(@rocks, arrival.name) }
  claim if arrivals.last() is some(last) {
    any rock in @rocks {
      rock == Rock { ..last, name: rock.name, is_counted: rock.is_counted }
    }
  }

  for arrival in arrivals {
    if edit @rocks.first_where(rock => is_same_name(rock.name, arrival.name)) is some(rock) {
      rock = Rock { ..arrival, name: rock.name, is_counted: rock.is_counted }
    } else {
      @rocks.push(arrival)
    }
  }
}

// Adds the rocks whose names aren't here yet. They're unticked, so that no score changes.
pub fn Series.add_unticked(edit self, arrivals: [Rock]) {
  claim identical(self, Series { ..old self, rocks: @rocks })
  claim @rocks.size >= old @rocks.size and @rocks[..old @rocks.size] == old @rocks
  claim every arrival in arrivals { is_named_in(@rocks, arrival.name) }
  claim every model: Model { keeps_outcome(old @rocks, @rocks, model) } by {
    unticked_rocks_change_no_outcome(old @rocks, @rocks, model)
  }

  claim every at in old @rocks.size..@rocks.size {
    (any arrival in arrivals { @rocks[at] == Rock { ..arrival, is_counted: false } })
      and every earlier in 0..at { not is_same_name(@rocks[earlier].name, @rocks[at].name) }
  }

  for arrival in arrivals {
    if not @has_rock(arrival.name) { @rocks.push(Rock { ..arrival, is_counted: false }) }
  }
}

pub fn Series.remove_rock(edit self, name: Str) {
  claim identical(self, Series { ..old self, rocks: @rocks })
  claim every before in old @rocks { @rocks.has(before) == (before.name != name) }

  @rocks.retain(rock => rock.name != name)
}

pub fn Series.count_rock(edit self, name: Str, is_counted: Bool) {
  if edit @rocks.first_where(rock => rock.name == name) is some(rock) {
    rock.is_counted = is_counted
  }
}

// `before` is the rock as the student saw it, and it may have changed since.
pub data Correction { before: Rock, after: Rock }

fn Correction.applied_to(self, rock: Rock) -> Rock {
  claim result.name == @after.name and result.is_counted == rock.is_counted

  // Only the figures that were typed change.
  claim every oxide: Oxide {
    if @after.percent(oxide) == @before.percent(oxide) {
      result.percent(oxide) == rock.percent(oxide)
    } else {
      result.percent(oxide) == @after.percent(oxide)
    }
  }

  corrected = Rock.analyzed(@after.name, oxide => {
    typed = @after.percent(oxide)
    if typed == @before.percent(oxide) { rock.percent(oxide) } else { typed }
  })

  Rock { ..corrected, is_counted: rock.is_counted }
}

pub data NameTaken { name: Text }

// Makes all the corrections at once, so two rocks can swap names, or else makes none.
pub fn Series.correct(edit self, corrections: [Correction]) {
  claim if fails { identical(self, old self) }
  claim @name == old @name and @about == old @about
  claim @rocks.size == old @rocks.size and @explanations.size <= old @explanations.size

  // The rule is that just what was typed changes, and ticks and parents stay with their rocks.
  claim if succeeds { has_just_what_was_typed(old @rocks, @rocks, corrections) }
  claim if succeeds { keeps_ticks(old @rocks, @rocks) }
  claim if succeeds { keeps_parents(old self, self) }

  // It follows that putting the same rocks in another order does no harm. That's claimed as well,
  // so that it would still have to hold if the rule were changed.
  claim if succeeds and are_same_rocks(old @rocks, @rocks) {
    moves_no_tick_or_parent(old self, self)
  }

  typed = @rocks.map(rock => correction_for(corrections, rock.name)?.applied_to(rock) else rock)
  for at, rock in typed {
    if typed[..at].any(other => is_same_name(other.name, rock.name)) {
      fail NameTaken { name: rock.name }
    }
  }

  matching = Matching(@rocks, typed)
  rocks = matching.with_own_ticks()
  model = matching.followed(@model)
  renamed =
    @explanations.map(saved => Explanation { ..saved, model: matching.followed(saved.model) })
  prove keeps_parent(@model, model, @rocks, rocks)
  @rocks = rocks
  @model = model

  // A renaming can make two explanations the same, and then just one is kept.
  @explanations.clear()
  @keep_all(renamed)
}

fn correction_for(corrections: [Correction], name: Str) -> read Correction? {
  corrections.first_where(correction => correction.before.name == name)
}

spec fn has_just_what_was_typed(before: [Rock], after: [Rock], corrections: [Correction]) -> Bool {
  every at, rock in before {
    if corrections.any(each => each.before.name == rock.name) {
      any each in corrections {
        each.before.name == rock.name
          and after[at] == Rock { ..each.applied_to(rock), is_counted: after[at].is_counted }
      }
    } else {
      after[at] == rock
    }
  }
}

spec fn keeps_parents(before: Series, after: Series) -> Bool {
  keeps_parent(before.model, after.model, before.rocks, after.rocks)
    and every saved in before.explanations {
      any model: Model {
        keeps_parent(saved.model, model, before.rocks, after.rocks)
          and Explanation { ..saved, model }.is_among(after.explanations)
      }
    }
}

spec fn moves_no_tick_or_parent(before: Series, after: Series) -> Bool {
  (every rock in after.rocks {
    any same in before.rocks {
      is_same_name(same.name, rock.name) and same.is_counted == rock.is_counted
    }
  })
    and (after.model == before.model or is_same_name(after.model.parent, before.model.parent))
    and every saved in before.explanations { saved.is_among(after.explanations) }
}

pub fn Series.has_explanation(self, explanation: Explanation) -> Bool {
  @explanations.any(saved => saved.is_same_as(explanation))
}

// Nothing that's saved is ever replaced. Returns false if this explanation is saved already.
pub fn Series.keep(edit self, explanation: Explanation) -> ignorable Bool {
  claim result == not (old @explanations).any(saved => saved.is_same_as(explanation))
  claim identical(self, Series { ..old self, explanations: @explanations })
  claim @explanations == if result { old @explanations + [explanation] } else { old @explanations }

  if @has_explanation(explanation) { return false }
  @explanations.push(explanation)
  true
}

pub fn Series.keep_all(edit self, arrivals: [Explanation]) {
  claim identical(self, Series { ..old self, explanations: @explanations })
  claim old @explanations.size <= @explanations.size <= old @explanations.size + arrivals.size
  claim every at, before in old @explanations { @explanations[at] == before }
  claim every arrival in arrivals { arrival.is_among(@explanations) }

  for arrival in arrivals { @keep(arrival) }
}
