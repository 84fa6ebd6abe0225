// Reads rocks from a table as a lab or a paper gives it, and writes them out again.
import csv
import unicode
import ./oxides { Oxide }
import ./rock { Hundredths, Name, Percent, Rock }
import ./series

// `ignored` has the headings that aren't used, such as MnO and LOI. `skipped` counts the rows that
// aren't rocks, or the columns if the rocks are in columns.
pub data Reading {
  rocks: List<Rock>,
  ignored: List<Text>,
  skipped: Int,
  is_in_columns: Bool,
  has_converted_iron: Bool,
}

pub type Problem =
  | not_a_table(line: Int)
  | no_headings
  | no_rocks
  | bad_name(Text)
  | repeated_name(Text)
  | bad_number(rock: Text, heading: Text, cell: Text)
  | two_figures(rock: Text, heading: Text)
  | long_row(first_cell: Text)

// Iron may be given as a total in either form, or as the two forms apart.
type Heading = sample | oxide(Oxide) | ferric | total_ferrous | total_ferric | other

// A gram of Fe₂O₃ has as much iron as this much FeO.
const ferric_to_ferrous = 0.8998

// The rocks may be in rows or in columns, with commas, semicolons or tabs between the cells.
pub fn read_rocks(text: Str) -> Reading {
  (rows, is_in_columns) = rows_of(text)
  headings = rows[0].map(cell => heading_of(cell))
  var rocks = List<Rock>()
  for row in rows[1..] {
    if not is_rock(headings, row) { continue }
    rock = read_rock(rows[0], headings, row)
    if rocks.any(other => series.is_same_name(other.name, rock.name)) {
      fail Problem.repeated_name(rock.name)
    }

    rocks.push(rock)
  }

  if rocks.is_empty() { fail Problem.no_rocks }
  Reading {
    rocks,
    ignored: rows[0][1..].filter(cell => heading_of(cell) == :other and not cell.is_empty()),
    skipped: rows.size - 1 - rocks.size,
    is_in_columns,
    has_converted_iron: rows[1..].any(row => needs_converting(headings, row)),
  }
}

// A footnote or a row of units isn't a rock, even if it has a name.
fn is_rock(headings: [Heading], row: [Text]) -> Bool {
  for at, cell in row.first_items(headings.size) {
    if headings[at] is not :sample | :other and not cell.is_empty() and not is_unit(cell) {
      return true
    }
  }

  false
}

fn is_unit(cell: Str) -> Bool {
  var plain = cell.lower_ascii()
  for noise in [" ", "\u{a0}", "_", "-", ".", "(", ")", "[", "]"] {
    plain = plain.replace(noise, "")
  }

  for weight in ["weight", "mass", "m/m", "w/w"] { plain = plain.replace(weight, "wt") }
  for percent in ["percent", "pct", "g/100g"] { plain = plain.replace(percent, "%") }
  plain is "%" | "wt%" | "%wt" | "ppm"
}

fn needs_converting(headings: [Heading], row: [Text]) -> Bool {
  not has_some(:total_ferrous, headings, row)
    and (has_some(:total_ferric, headings, row) or has_some(:ferric, headings, row))
}

fn has_some(heading: Heading, headings: [Heading], row: [Text]) -> Bool {
  for at, cell in row {
    if headings[at] == heading and number_in(cell) is some(number) and number > 0.0 { return true }
  }

  false
}

// Returns the headings and then a row for each rock, all of one length. With them comes whether
// they were the table's columns.
fn rows_of(text: Str) -> (List<List<Text>>, Bool) {
  rows = cells_of(text)
    .map(row => row.map(cell => Text(unicode.trim(cell))))
    .filter(row => has_text(row))
  top = rows.find_where(
    row => has_silica(row) and row.count(cell => heading_of(cell) is :oxide(_)) > 1
  )
  if top is some(at) {
    // A stray separator, as in an unquoted name, would put each figure under the next heading.
    (width, headings) = (rows[at].size, rows[at].map(cell => heading_of(cell)))
    for row in rows[at..] {
      if row.size > width and has_text(row[width..]) and is_rock(headings, row) {
        fail Problem.long_row(row[0])
      }
    }

    return (transposed(transposed(rows[at..])), false)
  }

  // With the rocks in columns, a row that has only its first cell is a title.
  columns = transposed(rows.filter(row => has_text(row[1..]))).filter(column => has_text(column))
  if columns.first() is some(first) and has_silica(first) { return (columns, true) }
  fail Problem.no_headings
}

fn cells_of(text: Str) -> List<List<Text>> {
  // Footnotes and stray quotation marks can mislead a guess, so the headings have the first say.
  separator: csv.Separator = if width_at_silica(text, '\t') is not none {
    '\t'
  } else if width_at_silica(text, ';') is not none {
    ';'
  } else {
    csv.guess_separator(text)
  }

  strict = if separator == '\t' {
    csv.repair(with_plain_marks_quoted(text), separator, csv.Leniency { quotes: :allow_bare })
  } else {
    csv.repair(text, separator)
  }

  var reader = csv.reader(strict, separator), rows = List<List<Text>>(), lines = List<Int>()
  while (reader.next() catch e { fail Problem.not_a_table(e.line) }) {
    rows.push(reader.row)
    lines.push(reader.line)
  }

  width = rows.first_where(row => has_silica(row))?.size else 0
  for at, row in rows {
    if row.any(cell => is_several_cells(cell, separator, row.size, width)) {
      fail Problem.not_a_table(lines[at])
    }
  }

  rows
}

// Counts the cells in the line that has the heading SiO₂, if this separator sets it apart.
fn width_at_silica(text: Str, separator: csv.Separator) -> Int? {
  for line in text.replace("\r", "\n").lines() {
    cells = line.split(separator).list().map(cell => cell.replace(`"`, ""))
    if cells.size > 1 and has_silica(cells) { return cells.size }
  }

  none
}

const cell_ends = ascii_set("\t\r\n")

// Between tabs, a quotation mark is plain text if it's alone in its cell, or if it's one of a pair
// round just the start of the cell. This quotes such cells properly.
fn with_plain_marks_quoted(text: Str) -> Text {
  width = width_at_silica(text, '\t')
  var out = "", start = 0, column = 0, is_in_quotes = false
  while start < text.size {
    rest = text[start..]
    cell = rest[..(rest.bytes.find_in(cell_ends) else rest.size)]
    is_paired = cell.bytes.count(c => c == '"') % 2 == 0
    is_ditto = cell.trim() == `"` and not opens_cell(rest, column + 1 == width)
    is_partly_quoted = cell.starts_with(`"`) and is_paired and not cell.ends_with(`"`)
    if not is_in_quotes and (is_ditto or is_partly_quoted) {
      out.add("\"{cell.replace(`"`, `""`)}\"")
    } else {
      out.add(cell)
      if not is_paired { is_in_quotes = not is_in_quotes and cell.starts_with(`"`) }
    }

    ending = rest[cell.size..].first_bytes(1)
    out.add(ending)
    start += cell.size + 1
    if not is_in_quotes {
      column = if ending == "\t" { column + 1 } else { 0 }
    }
  }

  out
}

// A mark at the end of a line may open a quoted cell that begins with a line break. That cell has
// some text, and closes before the next tab. In the last column, it closes at the end of a line.
fn opens_cell(from_mark: Str, is_last_column: Bool) -> Bool {
  (up_to_tab, after_tab) = from_mark[1..].cut('\t')
  undoubled = up_to_tab.replace(`""`, "")
  (inside, some(after)) = undoubled.cut('"') else return false
  if inside.is_blank() { return false }
  if after.is_empty() { after_tab is none or not is_last_column } else { cell_ends.has(after[0]) }
}

// Two stray quotation marks make one cell of all that's between them, so the figures after it land
// in another row, or under another heading. A mark that stood alone leaves a separator at its end.
fn is_several_cells(cell: Str, separator: csv.Separator, row_size: Int, width: Int) -> Bool {
  parts = cell.split(separator).list()
  if parts.size == 1 { return false }
  has_lone_mark = [parts[0], parts[parts.size - 1]].any(end => end.replace(" ", "").is_empty())
  if not cell.has('\n') and not cell.has('\r') { return has_lone_mark and row_size < width }
  pieces = parts.flat_map(part => part.lines())
  has_data = pieces.any(piece => number_in(piece.trim()) is not none or heading_of(piece) != :other)
  has_lone_mark or (has_data and (parts.size >= width or row_size != width))
}

fn has_text(cells: [Text]) -> Bool { cells.any(cell => not cell.is_empty()) }

fn has_silica(cells: [Text]) -> Bool { cells.any(cell => heading_of(cell) == :oxide(:sio2)) }

// A row that's short is filled out with blanks.
fn transposed(rows: [List<Text>]) -> List<List<Text>> {
  width = rows.map(row => row.size).max() else 0
  List.filled_by(width, column => rows.map(row => Text(row.get(column) else "")))
}

fn heading_of(cell: Str) -> Heading {
  var plain = cell.lower_ascii()
  for (written, meant) in [
    ("₂", "2"), ("₃", "3"), ("₅", "5"), ("*", "t"), ("total", "t"), ("tot", "t"),
  ] {
    plain = plain.replace(written, meant)
  }

  for noise in [" ", "_", ".", "(", ")", "[", "]", "wt%", "%"] { plain = plain.replace(noise, "") }

  match plain {
    "sample" | "name" | "samplename" | "sampleid" | "sampleno" | "sample#" | "samplenumber" =>
      :sample
    "feot" | "tfeo" => :total_ferrous
    "fe2o3t" | "tfe2o3" => :total_ferric
    "fe2o3" => :ferric
    else => :oxide(Oxide.from_name(plain) else return :other)
  }
}

// The name is under a heading such as "Sample", or else in the first column.
fn read_rock(titles: [Text], headings: [Heading], row: [Text]) -> Rock {
  name_at = headings.find(:sample) else 0
  if headings[name_at] is not :sample | :other { fail Problem.no_headings }
  name = Name.of(csv.unescape_formula(row[name_at])) else fail Problem.bad_name(row[name_at])
  var found = Map<Heading, F64>()
  for at, heading in headings {
    if heading is :sample | :other or row[at].is_empty() { continue }
    number = number_in(row[at]) else fail Problem.bad_number(name, titles[at], row[at])
    if found.get(heading) is some(earlier) and earlier != number {
      fail Problem.two_figures(name, titles[at])
    }

    found[heading] = number
  }

  Rock.analyzed(
    name,
    oxide => rounded(try if oxide == :feo { iron_in(found) } else { found.get(:oxide(oxide)) }),
  )
}

// A total is trusted over the separate forms, which a table may have as well. But a dash or "n.d."
// for a total may only mean that this rock's iron is in another column.
fn iron_in(found: Map<Heading, F64>) -> F64? {
  if not found.any(
    (heading, _) => heading is :total_ferrous | :total_ferric | :ferric | :oxide(:feo)
  ) {
    return none
  }

  if found.get(:total_ferrous) is some(total) and total > 0.0 { return total }
  if found.get(:total_ferric) is some(total) and total > 0.0 { return total * ferric_to_ferrous }
  (found.get(:ferric) else 0.0) * ferric_to_ferrous + (found.get(:oxide(:feo)) else 0.0)
}

// An oxide that was too scarce to detect counts as zero.
fn number_in(cell: Str) -> F64? {
  if cell.starts_with("<")
      or cell.lower_ascii().replace(".", "") is "nd" | "bd" | "bdl" | "tr" | "-" | "–" | "—" {
    return 0.0
  }

  number = try cell.replace(",", ".").to_float()
  if 0.0 <= number <= 100.0 { number } else { none }
}

fn rounded(number: F64) -> Percent? { Percent.of(try Hundredths.from_float(number, :half_up)) }

pub fn write_rocks(rocks: [Rock]) -> Text {
  var out = csv.Writer.for_people(',')
  out.write_row(["Sample", "SiO2", "TiO2", "Al2O3", "FeOt", "MgO", "CaO", "Na2O", "K2O", "P2O5"])
  for rock in rocks {
    out.write_cell(rock.name)
    for oxide in Oxide.all { out.write_cell(rock.percent(oxide)?.text() else "") }
    out.end_row()
  }

  out.take_text()
}
