// Reads the command's two files: the losses as CSV, and the contracts as JSON.

import csv
import json
import unicode
import ./reinsurance/reinsurance { Building, Losses, Program }

// A spreadsheet that's set up for Chile separates its cells with semicolons.
pub fn read_losses(text: Str) -> Losses {
  options = csv.RecordOptions { allow_missing: ["sum_insured"], trim_cells: true }
  Losses(csv.decode<Building>(respelled(text), csv.guess_separator(text), options))
}

// An unknown name is refused, since a misspelled limit or scope would otherwise be left out.
pub fn read_program(text: Str) -> Program { json.decode_strict<Program>(respelled(text)) }

// Pasted text often has no-break spaces, or accents that are stored apart from their letters. A
// Name refuses both, but each has only one meaning.
fn respelled(text: Str) -> Text { unicode.nfc(text.replace("\u{a0}", " ")) }
