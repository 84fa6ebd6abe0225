// Reads rocks from a table as a lab or a paper gives it, and writes them out again.
import csv
import unicode
import ./lab_cells
import ./lab_terms { Heading, has_silica, heading_of, is_unit, number_in }
import ./oxides { Oxide }
import ./rock { Hundredths, Name, Percent, Rock }
import ./series

// `ignored` has the headings that aren't used, such as MnO and LOI. `skipped` counts the rows that
// aren't rocks, or the columns if the rocks are in columns.
pub data Reading {
  rocks: List<Rock>,
  ignored: List<Text>,
  skipped: Int,
  is_in_columns: Bool,
  has_converted_iron: Bool,
}

pub type Problem =
  | not_a_table(line: Int)
  | no_headings
  | no_rocks
  | bad_name(Text)
  | repeated_name(Text)
  | bad_number(rock: Text, heading: Text, cell: Text)
  | two_figures(rock: Text, heading: Text)
  | long_row(first_cell: Text)

// A gram of Fe₂O₃ has as much iron as this much FeO.
const ferric_to_ferrous = 0.8998

// The rocks may be in rows or in columns, with commas, semicolons or tabs between the cells.
pub fn read_rocks(text: Str) -> Reading {
  (rows, is_in_columns) = rows_of(text)
  headings = rows[0].map(cell => heading_of(cell))
  var rocks = List<Rock>()
  for row in rows[1..] {
    if not is_rock(headings, row) { continue }
    rock = read_rock(rows[0], headings, row)
    if rocks.any(other => series.is_same_name(other.name, rock.name)) {
      fail Problem.repeated_name(rock.name)
    }

    rocks.push(rock)
  }

  if rocks.is_empty() { fail Problem.no_rocks }
  Reading {
    rocks,
    ignored: rows[0][1..].filter(cell => heading_of(cell) == :other and not cell.is_empty()),
    skipped: rows.size - 1 - rocks.size,
    is_in_columns,
    has_converted_iron: rows[1..].any(row => needs_converting(headings, row)),
  }
}

// A footnote or a row of units isn't a rock, even if it has a name.
fn is_rock(headings: [Heading], row: [Text]) -> Bool {
  for at, cell in row.first_items(headings.size) {
    if headings[at] is not :sample | :other and not cell.is_empty() and not is_unit(cell) {
      return true
    }
  }

  false
}

fn needs_converting(headings: [Heading], row: [Text]) -> Bool {
  not has_some(:total_ferrous, headings, row)
    and (has_some(:total_ferric, headings, row) or has_some(:ferric, headings, row))
}

fn has_some(heading: Heading, headings: [Heading], row: [Text]) -> Bool {
  for at, cell in row {
    if headings[at] == heading and number_in(cell) is some(number) and number > 0.0 { return true }
  }

  false
}

// Returns the headings and then a row for each rock, all of one length. With them comes whether
// they were the table's columns.
fn rows_of(text: Str) -> (List<List<Text>>, Bool) {
  cells = lab_cells.cells_of(text) catch mark { fail Problem.not_a_table(mark.line) }
  rows = cells.map(row => row.map(cell => Text(unicode.trim(cell)))).filter(row => has_text(row))
  top = rows.find_where(
    row => has_silica(row) and row.count(cell => heading_of(cell) is :oxide(_)) > 1
  )
  if top is some(at) {
    // A stray separator, as in an unquoted name, would put each figure under the next heading.
    (width, headings) = (rows[at].size, rows[at].map(cell => heading_of(cell)))
    for row in rows[at..] {
      if row.size > width and has_text(row[width..]) and is_rock(headings, row) {
        fail Problem.long_row(row[0])
      }
    }

    return (transposed(transposed(rows[at..])), false)
  }

  // With the rocks in columns, a row that has only its first cell is a title.
  columns = transposed(rows.filter(row => has_text(row[1..]))).filter(column => has_text(column))
  if columns.first() is some(first) and has_silica(first) { return (columns, true) }
  fail Problem.no_headings
}

fn has_text(cells: [Text]) -> Bool { cells.any(cell => not cell.is_empty()) }

// A row that's short is filled out with blanks.
fn transposed(rows: [List<Text>]) -> List<List<Text>> {
  width = rows.map(row => row.size).max() else 0
  List.filled_by(width, column => rows.map(row => Text(row.get(column) else "")))
}

// The name is under a heading such as "Sample", or else in the first column.
fn read_rock(titles: [Text], headings: [Heading], row: [Text]) -> Rock {
  name_at = headings.find(:sample) else 0
  if headings[name_at] is not :sample | :other { fail Problem.no_headings }
  name = Name.of(csv.unescape_formula(row[name_at])) else fail Problem.bad_name(row[name_at])
  var found = Map<Heading, F64>()
  for at, heading in headings {
    if heading is :sample | :other or row[at].is_empty() { continue }
    number = number_in(row[at]) else fail Problem.bad_number(name, titles[at], row[at])
    if found.get(heading) is some(earlier) and earlier != number {
      fail Problem.two_figures(name, titles[at])
    }

    found[heading] = number
  }

  Rock.analyzed(
    name,
    oxide => rounded(try if oxide == :feo { iron_in(found) } else { found.get(:oxide(oxide)) }),
  )
}

// A total is trusted over the separate forms, which a table may have as well. But a dash or "n.d."
// for a total may only mean that this rock's iron is in another column.
fn iron_in(found: Map<Heading, F64>) -> F64? {
  if not found.any(
    (heading, _) => heading is :total_ferrous | :total_ferric | :ferric | :oxide(:feo)
  ) {
    return none
  }

  if found.get(:total_ferrous) is some(total) and total > 0.0 { return total }
  if found.get(:total_ferric) is some(total) and total > 0.0 { return total * ferric_to_ferrous }
  (found.get(:ferric) else 0.0) * ferric_to_ferrous + (found.get(:oxide(:feo)) else 0.0)
}

fn rounded(number: F64) -> Percent? { Percent.of(try Hundredths.from_float(number, :half_up)) }

pub fn write_rocks(rocks: [Rock]) -> Text {
  var out = csv.Writer.for_people(',')
  out.write_row(["Sample", "SiO2", "TiO2", "Al2O3", "FeOt", "MgO", "CaO", "Na2O", "K2O", "P2O5"])
  for rock in rocks {
    out.write_cell(rock.name)
    for oxide in Oxide.all { out.write_cell(rock.percent(oxide)?.text() else "") }
    out.end_row()
  }

  out.take_text()
}
