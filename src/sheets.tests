// The tests of the sheet of losses. Those of a name that's in both files are in input.tests.

import random { Rng }
import ./input { read_losses }
import ./reinsurance/reinsurance { Occupancy, Region }

const header = "id,region,occupancy,loss\n"
const insured_header = "id,region,occupancy,loss,sum_insured\n"

const one_loss: List<Building> = [
  Building { id: "a", region: :maule, occupancy: :other, loss: 100 },
]

const long_note = "id;region;occupancy;loss;nota\n"
  + "a;maule;other;100;\"Muro\nTecho, luz\nAgua, gas\nPiso, losa\"\n"

fn losses_refusal(text: Str) -> Text? {
  _ = read_losses(text) catch e { return "{e}" }
  none
}

// ## Amounts

test "losses are read as a spreadsheet saves them" {
  text = "\u{feff}loss;id;comuna;region;occupancy\r\n 70 ;Ñuñoa, 1;Ñuñoa;metropolitana;public\r\n"
  expect read_losses(text).buildings
    == [Building { id: "Ñuñoa, 1", region: :metropolitana, occupancy: :public, loss: 70 }]
}

test "a loss has to be plain whole pesos, since 250.000 may mean a quarter of a million" {
  amount = each("250.000", "250.5", "1.250.000", `"250,000"`, "2.5E+11", "", "-1")
  separator = each(",", ";", "\t", "|")
  text = header.replace(",", separator) + ["a", "maule", "public", amount].join(separator)
  expect losses_refusal(text) is some(refusal) and refusal.starts_with("loss: ")
}

test "250.0 has only one meaning" {
  expect read_losses(header + "a,maule,public,250.0").total == 250
}

test "a sum insured is unknown if it's blank, or has no column" {
  rows = "a,maule,public,1,400\nb,maule,public,1,0\nc,maule,public,1,\nd,maule,public,1, \n"
    + `e,maule,public,1,""`
  expect read_losses(insured_header + rows).buildings.map(building => building.sum_insured)
    == [400, 0, none, none, none]
  expect read_losses(header + "a,maule,public,1").buildings[0].sum_insured is none
}

test "a sum insured is checked as a loss is" {
  amount = each("250.000", "250.5", "1.250.000", `"250,000"`, "2.5E+11", "-1", "null", "{1 << 62}0")
  separator = each(",", ";", "\t", "|")
  start = (insured_header + "a,maule,public,").replace(",", separator)
  as_loss = losses_refusal(start + "{amount}{separator}1") else panic("it's no loss")
  expect losses_refusal(start + "1{separator}{amount}") == as_loss.replace("loss:", "sum_insured:")
}

// ## The heading row

test "the separator that gives the most needed columns wins, or the first on a tie" {
  expect separator_of("id,region,x;occupancy;loss;id") == ';'
  expect separator_of("loss,loss,loss,x|id|region") == '|'
  expect separator_of("id,sum_insured,x;id;region") == ';'
  expect separator_of("id|x\tid\tx;id;x,id") == ','
  expect separator_of("id|x\tid\tx;id") == ';'
  expect separator_of("id|x\tid") == '\t'
  expect separator_of("a;b\nid;region;occupancy;loss") == ','
}

test "headings that are quoted, padded or below a blank line still give the separator" {
  heading =
    each(`"id";"region";"occupancy";"loss"`, "\u{feff}\n id;\tregion ;occupancy\u{a0};loss ")
  expect read_losses(heading + "\na;maule;other;100").buildings == one_loss
  expect separator_of("x;\u{a0}id\t") == ';'
}

test "the column that's named as missing is the one that is" {
  expect losses_refusal(long_note.replace(";loss;", ";perdida;"))
    == "loss: there's no column with this name (no field matches 'perdida' or 'nota'), on line 1"
}

test "two ignored columns may have one heading" {
  text = "id,region,occupancy,loss,comuna,comuna\na,maule,other,100,Talca,Talca\n"
  expect read_losses(text).buildings == one_loss
}

test "any column that's read is refused if it's repeated, however it's written" {
  column = each(csv.column_names<Building>())
  again = each("?", " ?", "?\u{a0}", `"?"`).replace("?", column)
  row = each("", "a,maule,other,100,100,x,x,100\n")
  expect losses_refusal("\nid,region,occupancy,loss,sum_insured,x,x,{again}\n{row}")
    == "{column}: two columns have the same name, on line 2"
}

// ## Rows, and the messages that name them

test "a row or a header that could be read two ways is refused" {
  expect losses_refusal(header + "a,maule,public,1,250")
    == "a row has a different number of cells than the header, on line 2"
  expect losses_refusal("id,region,occupancy,loss,loss\na,maule,public,1,2")
    == "loss: two columns have the same name, on line 1"
}

test "a row with nothing but a note is skipped, as a blank one is" {
  expect read_losses(long_note + ";;;;" + each("", "Revisado el 3 de marzo")).buildings == one_loss
}

test "a row with anything in a column that's read isn't skipped" {
  row = each("b,,,,,x", ",maule,,,,x", ",,other,,,x", ",,,100,,x", ",,,,100,x", ",,,,,,x", ",,,,")
  expect losses_refusal("id,region,occupancy,loss,sum_insured,nota\n" + row) is some(refusal)
    and refusal.ends_with("on line 2")
}

test "a mistake in the losses is named" {
  expect losses_refusal("") == "id: there's no column with this name, on line 1"
  expect losses_refusal(header + "a,maule,public,1\n a ,maule,public,2")
    == "the building a is listed twice"
  expect losses_refusal(header + "a,mule,public,1") is some(text) and text.starts_with("region: ")
}

test "a message names the line in the user's sheet, and its first mistake" {
  sheet = "\n" + long_note.replace("nota", "\"no\r\nta\"") + "\n;;;;\n"
  (rows, refusal) = each(
    ("b;maule;other;x;\nc;maule;other;1;2\"", "loss: must be a whole number"),
    (
      "b;maule;other;1\nc;maule;other;1;2\"",
      "a row has a different number of cells than the header",
    ),
    ("b;maule;other;1;\"x\nc;maule;other;x;", csv.ErrorKind.unclosed_quote.message().text()),
  )
  expect losses_refusal(sheet + rows) == "{refusal}, on line 10"
}

// ## Ignored cells

test "separators in a note or a heading don't get a sheet refused" {
  text = each(
    long_note,
    "id,region,occupancy,loss,nota\na,maule,other,100,\"Muro\nTecho; luz\nAgua; gas\nPiso; losa\"\n",
    "id;region;occupancy;loss;Calle, número, depto, comuna, ciudad, país\n"
      + "a;maule;other;100;Prat 12, Talca\n",
    "id|region|occupancy|loss\na|maule|other|100\n",
  )
  expect read_losses(text).buildings == one_loss
}

test "a note may be of any length" {
  expect read_losses(long_note.replace("Muro", "x".repeat(2 << 20))).buildings == one_loss
}

test "a Greek question mark isn't a separator" {
  expect read_losses("id;region;occupancy;loss;nota\na;maule;other;100;x\u{37e}\n").buildings
    == one_loss
}

test "no character beyond ASCII ends a cell or a row" {
  var note = ""
  for code in 0x80..0x110000 {
    if Char.of(u32(code)) is some(c) { note.push_char(c) }
  }

  sheet = "id,nota,region,occupancy,loss\na,?,maule,other,100\n"
  text = sheet.replace(",", "{Char(each(separators))}").replace("?", note)
  expect read_losses(text).total == 100
}

const pieces: [Str] = [
  "Muro",
  "ñ",
  "12",
  " ",
  ",",
  ", luz",
  ";",
  "; gas",
  "\t",
  "|",
  "\n",
  "\nPiso",
  "\r\n",
  "\r",
  "\"",
  "\u{37e}",
  "\u{a0}",
  "\u{303}",
  "\u{feff}",
]

fn draw_text(edit rng: Rng) -> Text {
  few = rng.sample(pieces, 1 + rng.below(4))
  List.filled_by(rng.below(12), _ => few[rng.below(few.size)]).join("")
}

fn draw_building(edit rng: Rng, number: Int) -> Building {
  Building {
    id: "b{number}",
    region: Region.all[rng.below(Region.all.size)],
    occupancy: Occupancy.all[rng.below(Occupancy.all.size)],
    loss: rng.below(1000),
    sum_insured: if rng.below(2) == 0 { none } else { rng.below(1000) },
  }
}

fn cells_of(building: Building) -> List<Text> {
  sum_insured: Text = if building.sum_insured is some(sum) { "{sum}" } else { "" }
  [building.id, building.region.name, building.occupancy.name, "{building.loss}", sum_insured]
}

// A well-formed sheet of these buildings, with any text in its ignored columns.
fn draw_sheet(edit rng: Rng, buildings: [Building]) -> Text {
  var rows: List<List<Text>> = [["id", "region", "occupancy", "loss", "sum_insured"]]
  rows.append(buildings.map(cells_of))
  for _ in 0..rng.below(3) { rows.insert(1 + rng.below(rows.size), ["", "", "", "", ""]) }

  headings = List.filled_by(2, _ => draw_text(edit rng))
  for _ in 0..rng.below(4) {
    column = rng.below(rows[0].size + 1)
    rows[0].insert(column, headings[rng.below(2)])
    for i in 1..rows.size { rows[i].insert(column, draw_text(edit rng)) }
  }

  line_ending: csv.LineEnding = if rng.below(2) == 0 { :lf } else { :crlf }
  var sheet = csv.Writer.for_programs(separators[rng.below(separators.size)], line_ending)
  for row in rows { sheet.write_row(row) }
  sheet.take_text()
}

test "what the ignored cells hold never changes the buildings that are read" (seed: u64) {
  var rng = random.new(seed)
  buildings = List.filled_by(rng.below(4), number => draw_building(edit rng, number))
  expect read_losses(draw_sheet(edit rng, buildings)).buildings == buildings
}
