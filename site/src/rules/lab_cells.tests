// Each line of a text is a row, and a bar stands for a tab.
fn cut_at_tabs(text: Str) -> List<List<Text>> { cells_of(text.replace("|", "\t")) }

test "a mark that ends a row is a ditto mark, unless the next line closes it" {
  (next_line, expected) = each(
    ("B|50|x", `"`),
    ("\"|50|x", `"`),
    ("Cliff\"\nB|50|x", "\nCliff"),
    ("64°58'12\"N|50|x", `"`),
    ("12\"|50|x", `"`),
    ("Cliff\"", "\nCliff"),
  )
  expect cut_at_tabs("Sample|SiO2|Site\nA|48|\"\n{next_line}")[1] == ["A", "48", expected]
}

test "before the last column, a cell that begins with a line break may close at a tab" {
  expect cut_at_tabs("Sample|Site|SiO2\nA|\"\nCliff\"|48")[1] == ["A", "\nCliff", "48"]
}

test "a cell with a separator in it is refused only if it looks like two stray marks" {
  headings = "Sample,Site,Unit,SiO2\n"
  for stray in [
    "B,\",\",50",
    "B,\",x,50\nC,\",x,55",
    "B,\"Cliff,x,50\nC,core 12\",x,55",
    "B,x,\"Cliff,50\nC,core 12\",x,55",
  ] {
    expect cells_of(headings + stray) fails StrayMark { line: 2 }
  }

  for note in [",", "Cliff, north\nside", "64.9, 14.6\nroad"] {
    expect cells_of("{headings}B,\"{note}\",x,50")[1] == ["B", note, "x", "50"]
  }

  expect cells_of("{headings}B,\"Cliff, north\nside\"")[1] == ["B", "Cliff, north\nside"]
}

// Cut roughly, these headings would be four cells, and the row under them would look short.
test "a row's size is judged by the headings as they're really quoted" {
  expect cells_of("Sample,\"Site, unit\",SiO2\nB,\", north\",50")[1] == ["B", ", north", "50"]
}
