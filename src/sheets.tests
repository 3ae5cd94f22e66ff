// Draws well-formed sheets with any text in their ignored columns, and reads their buildings back.

import csv
import random { Rng }
import ./input
import ./reinsurance/reinsurance { Building, Occupancy, Region }

const separators: [csv.Separator] = [',', ';', '\t', '|']

const pieces: [Str] = [
  "Muro",
  "ñ",
  "12",
  " ",
  ",",
  ", luz",
  ";",
  "; gas",
  "\t",
  "|",
  "\n",
  "\nPiso",
  "\r\n",
  "\r",
  "\"",
  "\u{37e}",
  "\u{a0}",
  "\u{303}",
  "\u{feff}",
]

fn draw_text(edit rng: Rng) -> Text {
  few = rng.sample(pieces, 1 + rng.below(4))
  List.filled_by(rng.below(12), _ => few[rng.below(few.size)]).join("")
}

fn draw_building(edit rng: Rng, number: Int) -> Building {
  Building {
    id: "b{number}",
    region: Region.all[rng.below(Region.all.size)],
    occupancy: Occupancy.all[rng.below(Occupancy.all.size)],
    loss: rng.below(1000),
    sum_insured: if rng.below(2) == 0 { none } else { rng.below(1000) },
  }
}

fn cells_of(building: Building) -> List<Text> {
  sum_insured: Text = if building.sum_insured is some(sum) { "{sum}" } else { "" }
  [building.id, building.region.name, building.occupancy.name, "{building.loss}", sum_insured]
}

fn draw_sheet(edit rng: Rng, buildings: [Building]) -> Text {
  var rows: List<List<Text>> = [["id", "region", "occupancy", "loss", "sum_insured"]]
  rows.append(buildings.map(cells_of))
  for _ in 0..rng.below(3) { rows.insert(1 + rng.below(rows.size), ["", "", "", "", ""]) }

  headings = List.filled_by(2, _ => draw_text(edit rng))
  for _ in 0..rng.below(4) {
    column = rng.below(rows[0].size + 1)
    rows[0].insert(column, headings[rng.below(2)])
    for i in 1..rows.size { rows[i].insert(column, draw_text(edit rng)) }
  }

  line_ending: csv.LineEnding = if rng.below(2) == 0 { :lf } else { :crlf }
  var sheet = csv.Writer.for_programs(separators[rng.below(separators.size)], line_ending)
  for row in rows { sheet.write_row(row) }
  sheet.take_text()
}

test "what the ignored cells hold never changes the buildings that are read" (seed: u64) {
  var rng = random.new(seed)
  buildings = List.filled_by(rng.below(4), number => draw_building(edit rng, number))
  expect input.read_losses(draw_sheet(edit rng, buildings)).buildings == buildings
}

test "no character beyond ASCII ends a cell or a row" {
  var note = ""
  for code in 0x80..0x110000 {
    if Char.of(u32(code)) is some(c) { note.push_char(c) }
  }

  sheet = "id,nota,region,occupancy,loss\na,?,maule,other,100\n"
  text = sheet.replace(",", "{Char(each(separators))}").replace("?", note)
  expect input.read_losses(text).total == 100
}

test "an id is respelled alike in both files, whether or not its cell is quoted" {
  id = "Vin\u{303}a\u{a0}1\u{37e}2"
  cell = each("?", `"?"`).replace("?", id)
  sheet = "id,region,occupancy,loss\n?,maule,other,100\n"
  text = sheet.replace(",", "{Char(each(separators))}").replace("?", cell)
  expect input.read_losses(text).buildings[0].id == "Viña 1;2"

  terms = `{"contracts": [{"name": "?", "cover": {"per_risk": []}}]}`.replace("?", id)
  expect input.read_program(terms).contracts[0].name == "Viña 1;2"
}
