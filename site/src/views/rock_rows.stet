// The grid's rows. It keeps its cursor with a row's id, so each rock gets one that lasts as long as
// the grid does. A name won't do, since it can be edited, and a position changes with a removal.
import ../rules/matching { Matching }
import ../rules/rock { Rock }

pub type RockRows { pub readonly rocks: List<Rock>, ids: Map<Text, Int>, next_id: Int }

pub fn RockRows.new(rocks: [Rock]) -> RockRows {
  var rows = RockRows { rocks: [], ids: Map(), next_id: 0 }
  rows.follow(rocks)
  rows
}

pub fn RockRows.id_of(self, name: Str) -> Text? { "{try @ids.get(name)}" }

// Takes the rocks as they are after a change. Each one that was here before keeps its id.
pub fn RockRows.follow(edit self, rocks: [Rock]) {
  matching = Matching(@rocks, rocks)
  var ids = Map<Text, Int>()
  for at, rock in rocks {
    kept = if matching.former(at) is some(former) { @ids.get(former.name) } else { none }
    ids[rock.name] = kept else (@next_id + at)
  }

  self = RockRows { rocks, ids, next_id: @next_id + rocks.size }
}
