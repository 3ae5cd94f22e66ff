import unicode
import ./reinsurance/reinsurance { Name }
import ./reinsurance/samples { blank_symbols, chars_with }

const header = "id,region,occupancy,loss\n"

fn losses_refusal(text: Str) -> Text? {
  _ = read_losses(text) catch e { return "{e}" }
  none
}

fn program_refusal(contracts: Str) -> Text? {
  _ = read_program(`{"contracts": [` + contracts + "]}") catch e { return "{e}" }
  none
}

// Checks that a catastrophe cover with these layers is refused, with a message that ends so.
fn expect_refused(layers: Str, reason: Str) {
  refusal = program_refusal(`{"name": "c", "cover": {"catastrophe": [` + layers + "]}}")
  expect (refusal else "accepted").ends_with(reason)
}

test "losses are read as a spreadsheet saves them" {
  text = "\u{feff}loss;id;comuna;region;occupancy\r\n 70 ;Ñuñoa, 1;Ñuñoa;metropolitana;public\r\n"
  expect read_losses(text).buildings
    == [Building { id: "Ñuñoa, 1", region: :metropolitana, occupancy: :public, loss: 70 }]
}

test "a loss has to be plain whole pesos, since 250.000 may mean a quarter of a million" {
  amount = each("250.000", "250.5", "1.250.000", `"250,000"`, "2.5E+11", "", "-1")
  separator = each(",", ";", "\t", "|")
  text = header.replace(",", separator) + ["a", "maule", "public", amount].join(separator)
  expect losses_refusal(text) is some(refusal) and refusal.starts_with("loss: ")
}

test "250.0 has only one meaning" {
  expect read_losses(header + "a,maule,public,250.0").total == 250
}

const insured_header = "id,region,occupancy,loss,sum_insured\n"

test "a sum insured is unknown if it's blank, or has no column" {
  rows = "a,maule,public,1,400\nb,maule,public,1,0\nc,maule,public,1,\nd,maule,public,1, \n"
    + `e,maule,public,1,""`
  expect read_losses(insured_header + rows).buildings.map(building => building.sum_insured)
    == [400, 0, none, none, none]
  expect read_losses(header + "a,maule,public,1").buildings[0].sum_insured is none
}

test "a sum insured is checked as a loss is" {
  amount = each("250.000", "250.5", "1.250.000", `"250,000"`, "2.5E+11", "-1", "null", "{1 << 62}0")
  separator = each(",", ";", "\t", "|")
  start = (insured_header + "a,maule,public,").replace(",", separator)
  as_loss = losses_refusal(start + "{amount}{separator}1") else panic("it's no loss")
  expect losses_refusal(start + "1{separator}{amount}") == as_loss.replace("loss:", "sum_insured:")
}

test "a mistake in the losses is named" {
  expect losses_refusal("") == "id: there's no column with this name, on line 1"
  expect losses_refusal(header + "a,maule,public,1\n a ,maule,public,2")
    == "the building a is listed twice"
  expect losses_refusal(header + "a,mule,public,1") is some(text) and text.starts_with("region: ")
}

test "a contract is read with its scope" {
  program = read_program(
    `{"contracts": [{"name": "q", "scope": {"regions": ["maule"]}, "cover": {"quota_share":`
      + `{"cession": 12.5, "placement": [{"reinsurer": "A", "share": 100}]}}}]}`
  )
  contract = program.contracts[0]
  expect contract.scope.regions?.keys() == [:maule] and contract.scope.occupancies is none
  expect contract.cover is :quota_share(terms) and terms.cession == 12.5
}

test "terms that make no sense are refused" {
  layer = `{"attachment": 0, "limit": 10, "placement": []}`
  expect_refused(layer.replace("10", "0"), "must be above 0")
  expect_refused(layer.replace("10", "10.000"), "must be a whole number, without a point")
  expect_refused(layer.replace("}", `, "event_limt": 5}`), "Did you mean event_limit?")
  expect_refused("{layer}, {layer}", "at or above the top of the one before it")

  lines = `[{"reinsurer": "A", "share": 60}, {"reinsurer": "B", "share": 41}]`
  expect_refused(layer.replace("[]", lines), "the shares add up to more than 100%")
  expect_refused(layer.replace("[]", lines.replace("A", "A ")), "begin or end with a space")
}

test "annual terms that make no sense are refused" {
  layer = `{"attachment": 0, "limit": 8, "placement": [], `
    + `"annual": {"premium": 7, "reinstatements": [200], "used": 16}}`
  largest = "{Int.max_value()}"
  expect_refused(layer.replace("16", "17"), "more has been used than the annual limit")
  expect_refused(layer.replace("200", "-1"), "can't be negative")
  expect_refused(layer.replace("8", largest), "the annual limit is too large to hold")
  expect_refused(layer.replace("7", largest), "could add up to too much to hold")
}

test "a surplus's terms that make no sense are refused" {
  treaty = `{"name": "S", "cover": {"surplus": {"retention": 100,`
    + `"retention_by_occupancy": {"industrial": 50}, "layers": [{"lines": 4, "placement": []}]}}}`
  expect program_refusal(treaty) is none
  expect program_refusal(treaty.replace(each("50", `{"industrial": 50}`), "null")) is none

  (term, mistake, reason) = each(
    ("100", "0", `retention": must be above 0`),
    ("50", "0", `industrial": must be above 0`),
    ("4", "0", `lines": must be above 0`),
    ("4", "2.5", "must be a whole number"),
    ("industrial", "industrail", "Did you mean industrial?"),
    ("50", `50, "industrial": 60`, "appears twice"),
    ("[]", `[], "annual": {"premium": 7, "reinstatements": [], "used": 0}`, "isn't allowed here"),
  )
  expect program_refusal(treaty.replace(term, mistake)) is some(text) and text.ends_with(reason)
}

test "two contracts can't have one name" {
  contract = `{"name": "c", "cover": {"per_risk": []}}`
  expect program_refusal(contract) is none
  expect program_refusal("{contract}, {contract}") == "two contracts have one name"
}

test "a row or a header that could be read two ways is refused" {
  expect losses_refusal(header + "a,maule,public,1,250")
    == "a row has a different number of cells than the header, on line 2"
  expect losses_refusal("id,region,occupancy,loss,loss\na,maule,public,1,2")
    == "loss: two columns have the same name, on line 1"
}

test "a percentage has to be above 0 and at most 100, and is never rounded" {
  quota = `{"name": "q", "cover": {"quota_share": {"cession": 50, "placement": []}}}`
  for cession in ["0.000001", "100"] {
    expect program_refusal(quota.replace("50", cession)) is none
  }

  (cession, reason) = each(
    ("0", "must be above 0 and at most 100"),
    ("100.000001", "must be above 0 and at most 100"),
    ("12.1234567", "must have at most 6 digits after the point"),
    (`5, "cession": 50`, "appears twice"),
  )
  expect program_refusal(quota.replace("50", cession)) is some(text) and text.ends_with(reason)
}

test "a slip that would widen the cover is refused" {
  layer = `{"attachment": 0, "limit": 8, "placement": []}`
  expect_refused(layer.replace("0", "-1"), "can't be negative")
  no_used = layer.replace("}", `, "annual": {"premium": 7, "reinstatements": []}}`)
  expect_refused(no_used, `annual.used": is needed`)

  misspelled = `{"name": "c", "scope": {"region": ["maule"]}, "cover": {"per_risk": []}}`
  expect program_refusal(misspelled) is some(text) and text.ends_with("Did you mean regions?")
}

test "an empty list in a scope isn't read as a missing one" {
  program = read_program(
    `{"contracts": [{"name": "c", "scope": {"regions": []}, "cover": {"per_risk": []}}]}`
  )
  expect program.contracts[0].scope.regions?.size == 0
}

// What a name is read as: a building's id, and then each kind of name in a contract. A file that's
// refused gives none of them.
fn names_read(typed: Str) -> List<Name> {
  sheet = header + "\"{typed}\",maule,public,1"
  terms = `{"contracts": [{"name": "?", "scope": {"buildings": ["?"], "excluded_buildings": ["?"]},`
    + `"cover": {"quota_share": {"cession": 1, "placement": [{"reinsurer": "?", "share": 1}]}}}]}`

  var names = List<Name>()
  _ = names.push(read_losses(sheet).buildings[0].id) catch _ {}
  program = read_program(terms.replace("?", typed)) catch _ { return names }
  contract = program.contracts[0]
  :quota_share(quota) = contract.cover else panic("it's written above")
  names.extend([contract.name, quota.placement[0].reinsurer])
  names.extend(contract.scope.buildings?.keys() else [])
  names.extend(contract.scope.excluded_buildings.keys())
  names
}

test "a name is the same in both files, however its accents were stored" {
  for letter in chars_with(["Latin"]) {
    name = unicode.nfc("Casa {letter}")
    expect names_read(name) == List.filled(5, name)
    expect names_read(unicode.nfd(name)) == List.filled(5, name)
  }
}

test "a character that can't be seen never makes a second name" {
  for unseen in chars_with(["White_Space", "Default_Ignorable_Code_Point"]) + blank_symbols {
    between = if unseen.is_space() { "Los{unseen}Andes" } else { "Los {unseen}Andes" }
    for typed in ["{unseen}Los Andes", "Los Andes{unseen}", between] {
      expect names_read(typed).filter(name => name != "Los Andes") == []
    }
  }
}

const one_loss: List<Building> = [
  Building { id: "a", region: :maule, occupancy: :other, loss: 100 },
]

const long_note = "id;region;occupancy;loss;nota\n"
  + "a;maule;other;100;\"Muro\nTecho, luz\nAgua, gas\nPiso, losa\"\n"

test "separators in a note or a heading don't get a sheet refused" {
  text = each(
    long_note,
    "id,region,occupancy,loss,nota\na,maule,other,100,\"Muro\nTecho; luz\nAgua; gas\nPiso; losa\"\n",
    "id;region;occupancy;loss;Calle, número, depto, comuna, ciudad, país\n"
      + "a;maule;other;100;Prat 12, Talca\n",
    "id|region|occupancy|loss\na|maule|other|100\n",
  )
  expect read_losses(text).buildings == one_loss
}

test "the column that's named as missing is the one that is" {
  expect losses_refusal(long_note.replace(";loss;", ";perdida;"))
    == "loss: there's no column with this name (no field matches 'perdida' or 'nota'), on line 1"
}

test "the separator that gives the most needed columns wins, or the first on a tie" {
  expect separator_of("id,region,x;occupancy;loss;id") == ';'
  expect separator_of("loss,loss,loss,x|id|region") == '|'
  expect separator_of("id,sum_insured,x;id;region") == ';'
  expect separator_of("id|x\tid\tx;id;x,id") == ','
  expect separator_of("id|x\tid\tx;id") == ';'
  expect separator_of("id|x\tid") == '\t'
  expect separator_of("a;b\nid;region;occupancy;loss") == ','
}

test "headings that are quoted, padded or below a blank line still give the separator" {
  heading =
    each(`"id";"region";"occupancy";"loss"`, "\u{feff}\n id;\tregion ;occupancy\u{a0};loss ")
  expect read_losses(heading + "\na;maule;other;100").buildings == one_loss
  expect separator_of("x;\u{a0}id\t") == ';'
}

test "two ignored columns may have one heading" {
  text = "id,region,occupancy,loss,comuna,comuna\na,maule,other,100,Talca,Talca\n"
  expect read_losses(text).buildings == one_loss
}

test "any column that's read is refused if it's repeated, however it's written" {
  column = each(csv.column_names<Building>())
  again = each("?", " ?", "?\u{a0}", `"?"`).replace("?", column)
  row = each("", "a,maule,other,100,100,x,x,100\n")
  expect losses_refusal("\nid,region,occupancy,loss,sum_insured,x,x,{again}\n{row}")
    == "{column}: two columns have the same name, on line 2"
}

test "a note may be of any length" {
  expect read_losses(long_note.replace("Muro", "x".repeat(2 << 20))).buildings == one_loss
}

test "a message names the line in the user's sheet, and its first mistake" {
  sheet = "\n" + long_note.replace("nota", "\"no\r\nta\"") + "\n;;;;\n"
  (rows, refusal) = each(
    ("b;maule;other;x;\nc;maule;other;1;2\"", "loss: must be a whole number"),
    (
      "b;maule;other;1\nc;maule;other;1;2\"",
      "a row has a different number of cells than the header",
    ),
    ("b;maule;other;1;\"x\nc;maule;other;x;", csv.ErrorKind.unclosed_quote.message().text()),
  )
  expect losses_refusal(sheet + rows) == "{refusal}, on line 10"
}

test "a Greek question mark isn't a separator" {
  expect read_losses("id;region;occupancy;loss;nota\na;maule;other;100;x\u{37e}\n").buildings
    == one_loss
}

test "a row with nothing but a note is skipped, as a blank one is" {
  expect read_losses(long_note + ";;;;" + each("", "Revisado el 3 de marzo")).buildings == one_loss
}

test "a row with anything in a column that's read isn't skipped" {
  row = each("b,,,,,x", ",maule,,,,x", ",,other,,,x", ",,,100,,x", ",,,,100,x", ",,,,,,x", ",,,,")
  expect losses_refusal("id,region,occupancy,loss,sum_insured,nota\n" + row) is some(refusal)
    and refusal.ends_with("on line 2")
}
