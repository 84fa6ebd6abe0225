// Reads rocks from a table as a lab or a paper gives it, and writes them out again.
import csv
import unicode
import ./lab_cells
import ./lab_terms { Heading, has_silica, heading_of, is_unit, number_in }
import ./oxides { Oxide }
import ./rock { Hundredths, Name, Percent, Rock, is_same_name }

// `ignored` has the headings that aren't used, such as MnO and LOI. `skipped` counts the rows that
// aren't rocks, or the columns if the rocks are in columns.
pub data Reading {
  rocks: List<Rock>,
  ignored: List<Text>,
  skipped: Int,
  is_in_columns: Bool,
  has_converted_iron: Bool,
}

pub type Problem =
  | not_a_table(line: Int)
  | no_headings
  | no_rocks
  | bad_name(Text)
  | repeated_name(Text)
  | bad_number(rock: Text, heading: Text, cell: Text)
  | two_figures(rock: Text, heading: Text)
  | long_row(first_cell: Text)

// The rocks may be in rows or in columns, with commas, semicolons or tabs between the cells.
pub fn read_rocks(text: Str) -> Reading {
  table = table_in(text)
  var rocks = List<Rock>(), has_converted_iron = false
  for row in table.rows {
    if not table.is_rock(row) { continue }
    name = table.name_in(row)
    var figures = table.figures_in(row, name)
    if rocks.any(other => is_same_name(other.name, name)) { fail Problem.repeated_name(name) }

    // FeO stands for all of the iron.
    if iron_in(figures) is some(iron) {
      figures[:oxide(:feo)] = iron.as_ferrous
      if iron.is_converted { has_converted_iron = true }
    }

    rocks.push(Rock.analyzed(name, oxide => rounded(try figures.get(:oxide(oxide)))))
  }

  if rocks.is_empty() { fail Problem.no_rocks }
  Reading {
    rocks,
    ignored: table.titles[1..].filter(
      title => heading_of(title) == :other and not title.is_empty()
    ),
    skipped: table.rows.size - rocks.size,
    is_in_columns: table.is_in_columns,
    has_converted_iron,
  }
}

// `titles` are the headings as they were written, and each row under them has a cell for each. A
// row may be a rock, or something else such as a footnote. If the lab put its rocks in columns,
// these rows are those columns.
data Table {
  titles: List<Text>,
  headings: List<Heading>,
  rows: List<List<Text>>,
  is_in_columns: Bool,
}

// The first of the rows has the titles. They all have to be one length.
fn Table.new(take rows: List<List<Text>>, is_in_columns: Bool) -> Table {
  titles = rows.remove(0)
  Table { headings: titles.map(title => heading_of(title)), titles, rows, is_in_columns }
}

fn table_in(text: Str) -> Table {
  cells = lab_cells.cells_of(text) catch mark { fail Problem.not_a_table(mark.line) }
  rows = cells.map(row => row.map(cell => Text(unicode.trim(cell)))).filter(row => has_text(row))
  top = rows.find_where(
    row => has_silica(row) and row.count(cell => heading_of(cell) is :oxide(_)) > 1
  )
  if top is some(at) {
    table = Table(padded(rows[at..]), false)

    // A stray separator, as in an unquoted name, would put each figure under the next heading.
    for row in table.rows {
      if has_text(row[rows[at].size..]) and table.is_rock(row) { fail Problem.long_row(row[0]) }
    }

    return table
  }

  // With the rocks in columns, a row that has only its first cell is a caption.
  columns = transposed(rows.filter(row => has_text(row[1..]))).filter(column => has_text(column))
  if columns.first() is some(first) and has_silica(first) { return Table(columns, true) }
  fail Problem.no_headings
}

fn has_text(cells: [Text]) -> Bool { cells.any(cell => not cell.is_empty()) }

// Fills out each short row with blanks, to the length of the longest.
fn padded(rows: [List<Text>]) -> List<List<Text>> {
  width = rows.map(row => row.size).max() else 0
  rows.map(row => row + List.filled(width - row.size, Text("")))
}

// A row that's short is filled out with blanks.
fn transposed(rows: [List<Text>]) -> List<List<Text>> {
  width = rows.map(row => row.size).max() else 0
  List.filled_by(width, column => rows.map(row => Text(row.get(column) else "")))
}

// A footnote or a row of units isn't a rock, even if it has a name.
fn Table.is_rock(self, row: [Text]) -> Bool {
  for at, cell in row {
    if @headings[at].has_figures() and not cell.is_empty() and not is_unit(cell) { return true }
  }

  false
}

// The name is under a heading such as "Sample", or else in the first column.
fn Table.name_in(self, row: [Text]) -> Name {
  at = @headings.find(:sample) else 0
  if @headings[at].has_figures() { fail Problem.no_headings }
  Name.of(csv.unescape_formula(row[at])) else fail Problem.bad_name(row[at])
}

fn Table.figures_in(self, row: [Text], name: Name) -> Map<Heading, F64> {
  var figures = Map<Heading, F64>()
  for at, heading in @headings {
    if not heading.has_figures() or row[at].is_empty() { continue }
    number = number_in(row[at]) else fail Problem.bad_number(name, @titles[at], row[at])
    if figures.get(heading) is some(earlier) and earlier != number {
      fail Problem.two_figures(name, @titles[at])
    }

    figures[heading] = number
  }

  figures
}

// A gram of Fe₂O₃ has as much iron as this much FeO.
const ferric_to_ferrous = 0.8998

// All of a rock's iron as FeO, and whether any of it was given as Fe₂O₃.
data Iron { as_ferrous: F64, is_converted: Bool }

// A total is trusted over the separate forms, which a table may have as well. But a dash or "n.d."
// for a total may only mean that this rock's iron is in another column.
fn iron_in(figures: Map<Heading, F64>) -> Iron? {
  if not figures.any(
    (heading, _) => heading is :total_ferrous | :total_ferric | :ferric | :oxide(:feo)
  ) {
    return none
  }

  (ferrous, ferric) = if figures.get(:total_ferrous) is some(total) and total > 0.0 {
    (total, 0.0)
  } else if figures.get(:total_ferric) is some(total) and total > 0.0 {
    (0.0, total)
  } else {
    (figures.get(:oxide(:feo)) else 0.0, figures.get(:ferric) else 0.0)
  }

  Iron { as_ferrous: ferrous + ferric * ferric_to_ferrous, is_converted: ferric > 0.0 }
}

fn rounded(number: F64) -> Percent? { Percent.of(try Hundredths.from_float(number, :half_up)) }

pub fn write_rocks(rocks: [Rock]) -> Text {
  var out = csv.Writer.for_people(',')
  out.write_row(["Sample", "SiO2", "TiO2", "Al2O3", "FeOt", "MgO", "CaO", "Na2O", "K2O", "P2O5"])
  for rock in rocks {
    out.write_cell(rock.name)
    for oxide in Oxide.all { out.write_cell(rock.percent(oxide)?.text() else "") }
    out.end_row()
  }

  out.take_text()
}
