import ./oxides { oxide_count }

fn first_rock(text: Str) -> Rock { read_rocks(text).rocks[0] }

test "headings are found under a title, in any order and spelling" {
  reading = read_rocks(
    "Table 1\nSite,Sample,MgO (wt%),SiO₂,MnO,FeO*\nHill,A,7.125,49,0.2,9.5\n,,\nDale,B,n.d.\n"
  )
  expect reading.rocks
    == [Rock { name: "A", sio2: 49, mgo: 7.13, feo: 9.5 }, Rock { name: "B", mgo: 0 }]
  expect reading.ignored == ["MnO"] and not reading.has_converted_iron
}

test "rocks may be in columns, with tabs and decimal commas" {
  expect read_rocks("\tA\tB\nSiO2\t49,5\t60\nK2O\t<0,01\t2\n").rocks
    == [Rock { name: "A", sio2: 49.5, k2o: 0 }, Rock { name: "B", sio2: 60, k2o: 2 }]
}

test "a title over rocks in columns isn't taken for their names" {
  expect read_rocks("Table 1\nSample,A,B\nSiO2,49,60\n").rocks.map(rock => Text(rock.name))
    == ["A", "B"]
  expect read_rocks("Table 1\n,A,B\nSiO2,49,60\n").rocks.map(rock => Text(rock.name)) == ["A", "B"]
}

test "all iron becomes FeO, and none is counted twice" {
  expect first_rock("Sample,SiO2,MgO,Fe2O3\nA,50,5,10").feo == 9
  expect first_rock("Sample,SiO2,MgO,Fe2O3,FeO\nA,50,5,2,8").feo == 9.8
  expect first_rock("Sample,SiO2,MgO,Fe2O3T,FeO\nA,50,5,10,8").feo == 9
  expect first_rock("Sample,SiO2,MgO,Fe2O3,FeO,FeO(tot)\nA,50,5,2,8,9.7").feo == 9.7
  expect read_rocks("Sample,SiO2,MgO,Fe2O3\nA,50,5,10").has_converted_iron
}

// A table that's compiled from several papers gives each rock's iron in just one of its columns.
test "a dash for total iron doesn't hide the iron in the other columns" {
  headings = "Sample,SiO2,MgO,FeOt,Fe2O3T,Fe2O3,FeO\n"
  reading = read_rocks("{headings}A,50,5,-,10,-,-\nB,50,5,n.d.,-,2,8\nC,50,5,7,-,-,-\nD,50,5,-,,,")
  expect reading.rocks.map(rock => rock.analysis().get(:feo)) == [900, 980, 700, 0]
  expect reading.rocks[3].feo == 0 and reading.has_converted_iron
  expect not read_rocks("{headings}C,50,5,7,10,-,-\nE,50,5,-,-,-,8").has_converted_iron
}

test "a table that can't be trusted is refused" {
  expect read_rocks("") fails Problem.no_headings
  expect read_rocks("A,49,1.2\n") fails Problem.no_headings
  expect read_rocks("SiO2,MgO\n49,7\n") fails Problem.no_headings
  expect read_rocks("Sample,SiO2,MgO\n") fails Problem.no_rocks
  expect read_rocks("Sample,SiO2,MgO\n,49,7") fails Problem.bad_name("")
  expect read_rocks("Sample,SiO2,MgO\nA,49,7\na,50,6") fails Problem.repeated_name("a")
  expect read_rocks("Sample,SiO2,MgO\nA,490,7") fails Problem.bad_number("A", "SiO2", "490")
  expect read_rocks("Sample,SiO2,MgO\nA,49,NaN") fails Problem.bad_number("A", "MgO", "NaN")
  expect read_rocks("Sample,SiO2,MgO\nA,\"49,7") fails Problem.not_a_table(2)
}

test "what's written reads back" (percents: [Percent?; oxide_count]) {
  rock = Rock.analyzed("=A, \"top\"; 1", oxide => percents[Int(oxide)])
  if percents.all(percent => percent is none) {
    expect read_rocks(write_rocks([rock])) fails Problem.no_rocks
  } else {
    expect read_rocks(write_rocks([rock])).rocks == [rock]
  }
}

test "no text makes it panic" (cells: List<List<u8>>) {
  words = ["", "Sample", "SiO2", "MgO", "Fe2O3", "A", "49", "\""]
  _ = read_rocks(
    cells.map(row => row.map(pick => Text(words[pick % 8])).join(",")).join("\n")
  ) catch _ {
    return
  }
}

test "a rock with two figures for one oxide is refused" {
  expect read_rocks("Sample,SiO2,K2O,K2O (%)\nA,49,0.9,0.02") fails Problem.two_figures(
    "A",
    "K2O (%)",
  )
  expect read_rocks(
    "Sample,A,B\nSiO2,49,50\nMgO,9,8\nSample,C,D\nSiO2,60,61\nMgO,3,2"
  ) fails Problem.two_figures("A", "SiO2")
}

test "a heading may be repeated, if each rock has just one figure for it" {
  reading = read_rocks("Sample,SiO2,MgO,Fe2O3,SiO2,Fe2O3\nA,49,9,,49,\nB,,8,,50,10")
  expect reading.rocks
    == [Rock { name: "A", sio2: 49, mgo: 9 }, Rock { name: "B", sio2: 50, mgo: 8, feo: 9 }]
  expect reading.has_converted_iron
}

test "a row that runs past the headings is refused" {
  expect read_rocks("Sample,SiO2,MgO\nA,50,8\nDike, 2,49,9") fails Problem.long_row("Dike")
  expect first_rock("Sample,SiO2,MgO\nA,50,8,,").mgo == 8
}

type Figure = silica | magnesia | potash
type Figures = List<Figure> where it.size <= 3

// Every cell has a figure of its own, so one that's dropped or misplaced can't go unseen.
test "a table is read with every figure in its place, unless one has no place of its own" (
  more: Figures,
  is_in_columns: Bool,
) {
  oxides = [Oxide.sio2, :mgo] + more.map(figure => [Oxide.sio2, :mgo, :k2o][Int(figure)])
  length = oxides.size + each(-1, 0, 1)
  rows: List<List<Text>> = [
    [Text("Sample")] + oxides.map(oxide => Text(oxide.formula)),
    [Text("A")] + List.filled_by(length, at => "{at + 1}"),
  ]

  // In columns, a figure past the last heading is a line of its own, and moves no other.
  if is_in_columns and length > oxides.size { return }
  lines = if is_in_columns { transposed(rows) } else { rows }
  has_places = length <= oxides.size and Set.of(oxides[..length]).size == length

  reading = read_rocks(lines.map(line => line.join(",")).join("\n")) catch _ {
    expect not has_places
    return
  }

  expect has_places and reading.rocks.size == 1
  for at, oxide in oxides[..length] {
    expect reading.rocks[0].analysis().get(oxide) == 100 * (at + 1)
  }
}

// What may be written in a column of notes. A bar stands for the table's separator.
table Note     | written: Str             | is_proper: Bool {
  blank        | ""                       | true
  word         | "Cliff"                  | true
  quoted       | "\"Cliff| north\""       | true
  two_lines    | "\"Cliff| north\nside\"" | true
  break_first  | "\"\nCliff\""            | true
  break_last   | "\"Cliff\n\""            | true
  doubled      | `"the ""Cliff"""`        | true
  quoted_ditto | `""""`                   | true
  ditto        | `"`                      | false
  spaced_ditto | `" `                     | false
  latitude     | `64°58'12"N`             | false
  inches       | `core 12"`               | false
  nickname     | `"Big" cliff`            | false
  unclosed     | `"Cliff`                 | false
}

// Each of three rocks has a note first, two side by side, and one last.
test "whatever the quotation marks, each rock gets its own figures, or the table is refused" (
  notes: [[Note; 4]; 3],
  is_in_columns: Bool,
) {
  separator = each("\t", ",", ";")
  var rows: List<List<Text>> = [["Map", "Sample", "Site", "Unit", "SiO2", "MgO", "K2O", "Notes"]]
  var rocks = List<Rock>()
  for at, name in ["A", "B", "C"] {
    written = notes[at].map(note => note.written.replace("|", separator))
    rows.push([written[0], name, written[1], written[2], "5{at}", "1{at}", "{at}", written[3]])
    rocks.push(first_rock("Sample,SiO2,MgO,K2O\n{name},5{at},1{at},{at}"))
  }

  lines = if is_in_columns { transposed(rows) } else { rows }

  // These two on one line are a properly quoted cell, as in "Cliff,core 12", and are read as one.
  if lines.any(line => line.find(`"Cliff`) is some(at) and line[at..].has(`core 12"`)) { return }
  text = lines.map(line => line.join(separator)).join(each("\n", "\r\n"))
  reading = read_rocks(text) catch _ {
    expect notes.any(
      row => row.any(note => note == :unclosed or (separator != "\t" and not note.is_proper))
    )
    return
  }

  expect reading.rocks == rocks
}

test "stray marks that would join cells are refused, and quoted cells like them are read" {
  headings = "Sample,Site,Unit,SiO2,MgO,Notes\n"
  for rows in [
    "B,\",x,50,4\nC,\",x,55,3",
    "B,\",\",50,4,x",
    "B,x,\"Cliff,50,4,\nC,core 12\",,55,3,",
  ] {
    expect read_rocks(headings + rows) fails Problem.not_a_table(2)
  }

  in_columns = "Map,x,\"Cliff\nSample,B,C\nSite,core 12\",x\nSiO2,50,55"
  expect read_rocks(in_columns) fails Problem.not_a_table(1)
  unclosed = "{headings}B,\"Cliff,64°58'12\"N,50,4"
  expect read_rocks(unclosed.replace(",", "\t")) fails Problem.not_a_table(2)
  expect read_rocks(
    "{headings}B,\"Cliff, north\",,\"50,5\"\nC,\"64.9, 14.6\nroad\",\",\",55,3,"
  ).rocks == [Rock { name: "B", sio2: 50.5 }, Rock { name: "C", sio2: 55, mgo: 3 }]
}

test "a ditto mark that ends a row is plain text, even with inches at the start of the next" {
  expect read_rocks("Core\tSample\tSiO2\tMgO\tSite\n6\"\tB\t50\t4\t\"\n12\"\tC\t55\t3\t\"").rocks
    == [Rock { name: "B", sio2: 50, mgo: 4 }, Rock { name: "C", sio2: 55, mgo: 3 }]
}

// A line that isn't a rock. Its numbers choose where it goes, and what its cells say.
data Filler { place: u8, name: u8, cells: [u8; 3], length: u8 }
type Fillers = List<Filler> where it.size <= 5

test "the rocks are just the lines that have an oxide's figure, whatever lies among them" (
  fillers: Fillers,
  is_in_columns: Bool,
) {
  names = ["", "Units", "A", "* All of the iron is given as FeO and was measured by XRF"]
  units = ["", "wt%", "%", "(wt. %)", "[Wt %]", "wt-%", "weight percent", "mass%", "% m/m", "ppm"]
  var rows: List<List<Text>> = [
    ["No", each("Sample", "Sample #", "SAMPLE NUMBER", "Sample no."), "SiO2", "MgO", "FeOt", "LOI"],
    ["1", "A", "48", "12", "9", "1"],
    ["2", "B", "", "", "n.d.", ""],
  ]
  for filler in fillers {
    cells: List<Text> = [Text("3"), names[filler.name % 4]]
      + filler.cells.map(pick => Text(units[pick % 10]))
      + [Text("0.5")]
    rows.insert(1 + Int(filler.place) % rows.size, cells[..1 + filler.length % 6])
  }

  lines = if is_in_columns { transposed(rows) } else { rows }
  separator = each(",", "\t", ";")
  reading = read_rocks(lines.map(line => line.join(separator)).join("\n"))
  expect reading.rocks
    == [Rock { name: "A", sio2: 48, mgo: 12, feo: 9 }, Rock { name: "B", feo: 0 }]
  expect reading.skipped == fillers.size and reading.is_in_columns == is_in_columns
}

test "footnotes are skipped even if they're full of commas, or lie past the headings" {
  text = "Sample|SiO2|MgO\nA|48,5|12,5\n* By XRF, in 2026\n** Dry, powdered\n|||See over"
  reading = read_rocks(text.replace("|", each("\t", ";")))
  expect reading.rocks == [Rock { name: "A", sio2: 48.5, mgo: 12.5 }] and reading.skipped == 3
}

test "a unit beside a figure is a slip, and doesn't hide that rock" {
  expect read_rocks("Sample,SiO2,MgO\nA,wt%,7") fails Problem.bad_number("A", "SiO2", "wt%")
}
