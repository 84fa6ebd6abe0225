// Cuts a lab's table into rows of cells. Labs use quotation marks for ditto, inches and seconds as
// well as for quoting, so most of the work is telling those apart. In the examples, | is a tab and
// ⏎ is the end of a line.
import csv
import ./lab_terms { has_silica, heading_of, number_in }

pub data StrayMark { line: Int }

// The cells may have tabs, semicolons or commas between them.
pub fn cells_of(text: Str) -> List<List<Text>> {
  (separator, strict) = as_strict_csv(text)
  var reader = csv.reader(strict, separator), rows = List<List<Text>>(), lines = List<Int>()
  while (reader.next() catch e { fail StrayMark { line: e.line } }) {
    rows.push(reader.row)
    lines.push(reader.line)
  }

  width = headings_width(rows) else 0
  for at, row in rows {
    if row.any(cell => is_several_cells(cell, separator, row.size, width)) {
      fail StrayMark { line: lines[at] }
    }
  }

  rows
}

// Footnotes and stray marks can mislead a guess at the separator, so the headings have the first
// say.
fn as_strict_csv(text: Str) -> (csv.Separator, Text) {
  tabbed_width = headings_width(rough_rows(text, '\t'))
  separator: csv.Separator = if tabbed_width is not none {
    '\t'
  } else if headings_width(rough_rows(text, ';')) is not none {
    ';'
  } else {
    csv.guess_separator(text)
  }

  if separator != '\t' { return (separator, csv.repair(text, separator)) }
  quoted = with_plain_marks_quoted(text, tabbed_width)
  (separator, csv.repair(quoted, separator, csv.Leniency { quotes: :allow_bare }))
}

// Every full row is as wide as the one that has the heading SiO₂.
fn headings_width(rows: [List<Text>]) -> Int? { rows.first_where(row => has_silica(row))?.size }

// Until the marks are understood, this stands in for the rows. It drops every mark, and cuts each
// line that has this separator.
fn rough_rows(text: Str, separator: csv.Separator) -> List<List<Text>> {
  if not text.has(separator) { return [] }
  lines = text.replace("\r", "\n").replace(`"`, "").lines()
  lines
    .filter(line => line.has(separator))
    .map(line => line.split(separator).list().map(cell => Text(cell)))
}

const cell_ends = ascii_set("\t\r\n")

// Between tabs, two kinds of mark at the start of a cell are plain text: a ditto mark, which is
// alone there, and a pair round just part of it, as in `"Big" cliff`. This quotes them properly.
fn with_plain_marks_quoted(text: Str, width: Int?) -> Text {
  var out = "", start = 0, column = 0, is_in_quotes = false
  while start < text.size {
    rest = text[start..]
    cell = rest[..(rest.bytes.find_in(cell_ends) else rest.size)]
    is_paired = cell.bytes.count(c => c == '"') % 2 == 0
    is_ditto = cell.trim() == `"` and not opens_cell(rest, column + 1 == width)
    is_partly_quoted = cell.starts_with(`"`) and is_paired and not cell.ends_with(`"`)
    if not is_in_quotes and (is_ditto or is_partly_quoted) {
      out.add("\"{cell.replace(`"`, `""`)}\"")
    } else {
      out.add(cell)
      if not is_paired { is_in_quotes = not is_in_quotes and cell.starts_with(`"`) }
    }

    ending = rest[cell.size..].first_bytes(1)
    out.add(ending)
    start += cell.size + 1
    if not is_in_quotes {
      column = if ending == "\t" { column + 1 } else { 0 }
    }
  }

  out
}

// A lone mark at the end of a line is either a ditto mark, or opens a quoted cell that begins with
// a line break, as in `"⏎Cliff"`. What follows it, up to the next tab, tells which.
fn opens_cell(from_mark: Str, is_last_column: Bool) -> Bool {
  (up_to_tab, after_tab) = from_mark[1..].cut('\t')
  undoubled = up_to_tab.replace(`""`, "")

  // In `"⏎B|`, nothing closes it.
  (inside, some(after)) = undoubled.cut('"') else return false

  // In `"⏎"|`, the next row starts with a ditto mark too.
  if inside.is_blank() { return false }

  // A closing mark ends its cell, as in `"⏎Cliff"⏎`. The one in `"⏎64°58'12"N` doesn't.
  if not after.is_empty() { return cell_ends.has(after[0]) }

  // No tab can follow the last column, so there `"⏎12"|` is a ditto mark and then inches.
  after_tab is none or not is_last_column
}

// Two stray marks make one cell of all that's between them, so the figures after it land under
// another heading, or in another row. Such a cell has a separator in it, as a quoted one may too.
fn is_several_cells(cell: Str, separator: csv.Separator, row_size: Int, width: Int) -> Bool {
  parts = cell.split(separator).list()
  if parts.size == 1 { return false }

  // A ditto mark had nothing else in its cell, so it leaves a separator at that end of this one.
  has_ditto = [parts[0], parts[parts.size - 1]].any(end => end.replace(" ", "").is_empty())

  // On one line, `B,",",50` has two ditto marks if its row is short, and otherwise a quoted comma.
  if not cell.has('\n') and not cell.has('\r') { return has_ditto and row_size < width }

  // Ditto marks in two rows, as in `B,",50⏎C,",55`, have run those together.
  if has_ditto { return true }

  // Mere words, as in `"Cliff, north⏎side"`, are a note of two lines.
  pieces = parts.flat_map(part => part.lines())
  if not pieces.any(piece => is_figure_or_heading(piece)) { return false }

  // That leaves `"Cliff` in one row and `core 12"` in a later one. In the same column they take in
  // a whole row's cells, and in different columns they leave this row the wrong size. A note such
  // as `"64.9, 14.6⏎road"` does neither.
  parts.size >= width or row_size != width
}

fn is_figure_or_heading(text: Str) -> Bool {
  number_in(text.trim()) is not none or heading_of(text) != :other
}
