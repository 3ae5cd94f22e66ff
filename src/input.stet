// Reads the command's two files: the losses as CSV, and the contracts as JSON.

import csv
import json
import unicode
import ./reinsurance/reinsurance { Building, Losses, Program }

const needed_columns: [Str] = ["id", "region", "occupancy", "loss"]

// A spreadsheet that's set up for Chile separates its cells with semicolons.
const separators: [csv.Separator] = [',', ';', '\t', '|']

// What `trim_cells` takes off each cell and heading.
const padding = ascii_set(" \t")

pub fn read_losses(text: Str) -> Losses {
  options = csv.RecordOptions { allow_missing: ["sum_insured"], trim_cells: true }
  Losses(csv.decode<Building>(respelled(text), separator_of(text), options))
}

// The heading row alone decides, since the rows below it may hold any text. A tie goes to the
// first.
fn separator_of(text: Str) -> csv.Separator {
  separators.max_by(separator => needed_columns_found(text, separator)) else panic("there are four")
}

fn needed_columns_found(text: Str, separator: csv.Separator) -> Int {
  var rows = csv.reader(text, separator)
  _ = rows.next() catch _ { return 0 }  // The row's quotes don't fit this separator.
  names = rows.row.map(column_name)
  needed_columns.count(column => names.has(column))
}

fn column_name(heading: Str) -> Text { respelled(heading).trim_chars(padding) }

// An unknown name is refused, since a misspelled limit or scope would otherwise be left out.
pub fn read_program(text: Str) -> Program { json.decode_strict<Program>(respelled(text)) }

// Pasted text often has no-break spaces, or accents that are stored apart from their letters. A
// Name refuses both, but each has only one meaning.
fn respelled(text: Str) -> Text { unicode.nfc(text.replace("\u{a0}", " ")) }
