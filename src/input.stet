// Reads the command's two files: the losses as CSV, and the contracts as JSON.

import json
import ./reinsurance/reinsurance { Losses, Program }
import ./sheets
import ./spelling { respelled }

pub fn read_losses(text: Str) -> Losses { Losses(sheets.read_buildings(text)) }

// An unknown name is refused, since a misspelled limit or scope would otherwise be left out.
pub fn read_program(text: Str) -> Program { json.decode_strict<Program>(respelled(text)) }
