// Reads the buildings from the user's sheet of losses.

import csv
import ./reinsurance/reinsurance { Building }
import ./spelling { respell_into, respelled }

// A column is read for each of Building's fields, and is needed unless it's listed as optional.
// Any other column is ignored.
const read_columns: List<Text> = csv.column_names<Building>()
const optional_columns: [Str] = ["sum_insured"]
const needed_columns: List<Text> = read_columns.filter(name => not optional_columns.has(name))

// A spreadsheet that's set up for Chile separates its cells with semicolons.
const separators: [csv.Separator] = [',', ';', '\t', '|']

// What `trim_cells` takes off each cell and heading.
const padding = ascii_set(" \t")

pub data RepeatedColumn { name: Text, line: Int }

RepeatedColumn is Shown {
  fn text(self) -> Text { "{@name}: two columns have the same name, on line {@line}" }
}

pub fn read_buildings(sheet: Str) -> List<Building> {
  separator = separator_of(sheet)
  headings = heading_row(sheet, separator)
  check_repeats(headings)

  clean = CleanCopy(sheet, separator, headings)
  options = csv.RecordOptions { allow_missing: optional_columns, trim_cells: true }
  buildings = csv.decode<Building>(clean.text, separator, options)

  // This comes last, so that a mistake further up the sheet is the one that's reported.
  if clean.stopped_by is some(error) { fail error }
  buildings
}

data HeadingRow { names: List<Text>, line: Int }

fn heading_row(sheet: Str, separator: csv.Separator) -> HeadingRow {
  var rows = csv.reader(sheet, separator)
  _ = rows.next()
  names = rows.row.map(heading => Text(respelled(heading).trim_chars(padding)))
  HeadingRow { names, line: rows.line }
}

// The heading row alone decides, since the rows below may hold any text. The first wins a tie.
fn separator_of(sheet: Str) -> csv.Separator {
  separators.max_by(separator => {
    headings = heading_row(sheet, separator) catch _ { return 0 }  // Its quotes don't fit this one.
    needed_columns.count(column => headings.names.has(column))
  }) else panic("there are four")
}

fn check_repeats(headings: HeadingRow) {
  for name in read_columns {
    if headings.names.count(each => each == name) > 1 {
      fail RepeatedColumn { name, line: headings.line }
    }
  }
}

// A second CSV, which `csv.decode` reads in place of the user's sheet. Its ignored cells are blank,
// so that they can't change the answer, and the others are respelled. Each row stays on the line
// where it began, so that a message names the right one.
type CleanCopy {
  separator: csv.Separator,
  text: Text = "",
  next_line: Int = 1,
  stopped_by: csv.ParseError? = none,  // If a row isn't valid CSV, `text` has just those above it.
}

fn CleanCopy.new(sheet: Str, separator: csv.Separator, headings: HeadingRow) -> CleanCopy {
  var clean = CleanCopy { separator }
  clean.add_rows(sheet, headings) catch error { clean.stopped_by = error }
  clean
}

fn CleanCopy.add_rows(edit self, sheet: Str, headings: HeadingRow) {
  var rows = csv.reader(sheet, @separator)
  if rows.next() { @add_row(without_repeats(headings.names), rows.line) }

  is_read = headings.names.map(name => read_columns.has(name))
  var cells = List<Text>()
  while rows.next() {
    make_blank(edit cells, rows.row.size)
    fill_read_cells(edit cells, rows.row, is_read)
    @add_row(cells, rows.line)
  }
}

fn CleanCopy.add_row(edit self, cells: [Text], line: Int) {
  for _ in @next_line..line { @text.push('\n') }
  csv.add_exact_row(edit @text, cells, @separator, :lf)
  @next_line = line + 1 + cells.sum(cell => cell.bytes.count(byte => byte == '\n'))
}

// Only a blank heading may be repeated for `csv.decode`.
fn without_repeats(names: [Text]) -> List<Text> {
  var seen = Set<Text>()
  names.map(name => if seen.add(name) { name } else { "" })
}

// Makes a row of `count` blank cells. It keeps the memory of the row before, for speed.
fn make_blank(edit cells: List<Text>, count: Size) {
  cells.truncate(count)
  cells.grow_to(count, "")
  for edit cell in cells { cell.clear() }
}

// A cell is respelled only once it's split off, since NFC makes a semicolon of U+037E.
fn fill_read_cells(edit cells: List<Text>, row: [Text], is_read: [Bool]) {
  for i, cell in row {
    if is_read.get(i) == true { respell_into(edit cells[i], cell) }
  }
}
