import ./rock { Name }

// Each letter is a rock's name, and the digit after it stands for its figures.
fn rocks_in(text: Str) -> List<Rock> {
  text.words()
    .list()
    .map(word => Rock { name: Name(word[..1]), mgo: if word[1] == '1' { 1 } else { 2 } })
}

// Gives the name that each rock had before, or a plus sign if it's new.
fn former_names(before: Str, after: Str) -> Text {
  (old_rocks, rocks) = (rocks_in(before), rocks_in(after))
  matching = Matching(old_rocks, rocks)
  List.filled_by(rocks.size, at => Text(matching.former(at)?.name else "+")).join(" ")
}

test former_names {
  // Only the names change, so each rock is still in its row.
  "A1 B2", "B1 A2"    => "A B"
  "A1 B2", "B1 C2"    => "A B"

  // The same rocks are in another order, even if their figures are alike.
  "A1 B2", "B2 A1"    => "B A"
  "A1 B1", "B1 A1"    => "B A"

  // Figures change too, so a name that stays is the same rock, in whatever letters.
  "A1 B2", "b1 a1"    => "B A"
  "A1 B2", "C2 B2"    => "A B"
  "A1 B2", "B2 C2"    => "B +"

  // Rows are added or removed.
  "A1 B2", "B2"       => "B"
  "A1 B2", "C1 A1 B2" => "+ A B"
  "", "A1"            => "+"
}
