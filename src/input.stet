// Reads the command's two files: the losses as CSV, and the contracts as JSON.

import csv
import json
import unicode
import ./reinsurance/reinsurance { Building, Losses, Program }

const needed_columns: [Str] = ["id", "region", "occupancy", "loss"]

// A spreadsheet that's set up for Chile separates its cells with semicolons.
const separators: [csv.Separator] = [',', ';', '\t', '|']

// What `trim_cells` takes off each cell and heading.
const padding = ascii_set(" \t")

pub data RepeatedColumn { name: Text, line: Int }

RepeatedColumn is Shown {
  fn text(self) -> Text { "{@name}: two columns have the same name, on line {@line}" }
}

pub fn read_losses(text: Str) -> Losses {
  separator = separator_of(text)
  headings = heading_row(text, separator)
  check_repeats(headings)

  var sheet = Sheet { separator }
  sheet.copy_from(text, headings) catch e {
    _ = sheet.buildings()  // A mistake further up is reported first.
    fail e
  }

  Losses(sheet.buildings())
}

data HeadingRow { names: List<Text>, line: Int }

fn heading_row(text: Str, separator: csv.Separator) -> HeadingRow {
  var rows = csv.reader(text, separator)
  _ = rows.next()
  names = rows.row.map(heading => Text(respelled(heading).trim_chars(padding)))
  HeadingRow { names, line: rows.line }
}

// The heading row alone decides, since the rows below may hold any text. The first wins a tie.
fn separator_of(text: Str) -> csv.Separator {
  separators.max_by(separator => {
    headings = heading_row(text, separator) catch _ { return 0 }  // Its quotes don't fit this one.
    needed_columns.count(column => headings.names.has(column))
  }) else panic("there are four")
}

fn check_repeats(headings: HeadingRow) {
  for name in csv.column_names<Building>() {
    if headings.names.count(each => each == name) > 1 {
      fail RepeatedColumn { name, line: headings.line }
    }
  }
}

// A copy of the user's sheet for `csv.decode`, whose ignored cells are blank, so that they can't
// change the answer. Each row stays on the line where it began, so that a message names the right
// one.
type Sheet { separator: csv.Separator, text: Text = "", line: Int = 1 }

fn Sheet.copy_from(edit self, original: Str, headings: HeadingRow) {
  var rows = csv.reader(original, @separator)
  if rows.next() { @add_row(without_repeats(headings.names), rows.line) }

  columns = csv.column_names<Building>()
  is_read = headings.names.map(name => columns.has(name))
  var cells = List<Text>()  // Reused from row to row, for speed. An ignored one stays blank.
  while rows.next() {
    cells.truncate(rows.row.size)
    cells.grow_to(rows.row.size, "")
    for i, cell in rows.row {
      if is_read.get(i) != true { continue }

      // A cell is respelled only once it's split off, since NFC makes a semicolon of U+037E.
      cells[i].clear()
      if cell.is_ascii() { cells[i].add(cell) } else { cells[i] = respelled(cell) }
    }

    @add_row(cells, rows.line)
  }
}

// Only a blank heading may be repeated for `csv.decode`.
fn without_repeats(names: [Text]) -> List<Text> {
  var seen = Set<Text>()
  names.map(name => if seen.add(name) { name } else { "" })
}

fn Sheet.add_row(edit self, cells: [Text], line: Int) {
  for _ in @line..line { @text.push('\n') }
  csv.add_exact_row(edit @text, cells, @separator, :lf)
  @line = line + 1 + cells.sum(cell => cell.bytes.count(byte => byte == '\n'))
}

fn Sheet.buildings(self) -> List<Building> {
  options = csv.RecordOptions { allow_missing: ["sum_insured"], trim_cells: true }
  csv.decode<Building>(@text, @separator, options)
}

// An unknown name is refused, since a misspelled limit or scope would otherwise be left out.
pub fn read_program(text: Str) -> Program { json.decode_strict<Program>(respelled(text)) }

// Pasted text often has no-break spaces, or accents that are stored apart from their letters. A
// Name refuses both, but each has only one meaning.
fn respelled(text: Str) -> Text { unicode.nfc(text.replace("\u{a0}", " ")) }
