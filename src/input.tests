// The tests of the contracts' JSON, and of names in both files. The sheet's are in sheets.tests.

import unicode
import ./reinsurance/reinsurance { Name }
import ./reinsurance/samples { blank_symbols, chars_with }

fn program_refusal(contracts: Str) -> Text? {
  _ = read_program(`{"contracts": [` + contracts + "]}") catch e { return "{e}" }
  none
}

// Checks that a catastrophe cover with these layers is refused, with a message that ends so.
fn expect_refused(layers: Str, reason: Str) {
  refusal = program_refusal(`{"name": "c", "cover": {"catastrophe": [` + layers + "]}}")
  expect (refusal else "accepted").ends_with(reason)
}

test "a contract is read with its scope" {
  program = read_program(
    `{"contracts": [{"name": "q", "scope": {"regions": ["maule"]}, "cover": {"quota_share":`
      + `{"cession": 12.5, "placement": [{"reinsurer": "A", "share": 100}]}}}]}`
  )
  contract = program.contracts[0]
  expect contract.scope.regions?.keys() == [:maule] and contract.scope.occupancies is none
  expect contract.cover is :quota_share(terms) and terms.cession == 12.5
}

test "terms that make no sense are refused" {
  layer = `{"attachment": 0, "limit": 10, "placement": []}`
  expect_refused(layer.replace(`"limit": 10`, `"limit": 0`), "must be above 0")
  expect_refused(
    layer.replace(`"limit": 10`, `"limit": 10.000`),
    "must be a whole number, without a point",
  )
  expect_refused(layer.replace("}", `, "event_limt": 5}`), "Did you mean event_limit?")
  expect_refused("{layer}, {layer}", "at or above the top of the one before it")

  lines = `[{"reinsurer": "A", "share": 60}, {"reinsurer": "B", "share": 41}]`
  expect_refused(layer.replace("[]", lines), "the shares add up to more than 100%")
  expect_refused(layer.replace("[]", lines.replace("A", "A ")), "begin or end with a space")
}

test "annual terms that make no sense are refused" {
  layer = `{"attachment": 0, "limit": 8, "placement": [], `
    + `"annual": {"premium": 7, "reinstatements": [200], "used": 16}}`
  largest = "{Int.max_value()}"
  expect_refused(
    layer.replace(`"used": 16`, `"used": 17`),
    "more has been used than the annual limit",
  )
  expect_refused(
    layer.replace(`"reinstatements": [200]`, `"reinstatements": [-1]`),
    "can't be negative",
  )
  expect_refused(
    layer.replace(`"limit": 8`, `"limit": ` + largest),
    "the annual limit is too large to hold",
  )
  expect_refused(
    layer.replace(`"premium": 7`, `"premium": ` + largest),
    "could add up to too much to hold",
  )
}

test "a surplus's terms that make no sense are refused" {
  treaty = `{"name": "S", "cover": {"surplus": {"retention": 100,`
    + `"retention_by_occupancy": {"industrial": 50}, "layers": [{"lines": 4, "placement": []}]}}}`
  expect program_refusal(treaty) is none
  expect program_refusal(treaty.replace(`{"industrial": 50}`, each(`{"industrial": null}`, "null")))
    is none

  (term, mistake, reason) = each(
    (`"retention": 100`, `"retention": 0`, `retention": must be above 0`),
    (`"industrial": 50`, `"industrial": 0`, `industrial": must be above 0`),
    (`"lines": 4`, `"lines": 0`, `lines": must be above 0`),
    (`"lines": 4`, `"lines": 2.5`, "must be a whole number"),
    ("industrial", "industrail", "Did you mean industrial?"),
    (`"industrial": 50`, `"industrial": 50, "industrial": 60`, "appears twice"),
    ("[]", `[], "annual": {"premium": 7, "reinstatements": [], "used": 0}`, "isn't allowed here"),
  )
  expect program_refusal(treaty.replace(term, mistake)) is some(text) and text.ends_with(reason)
}

test "two contracts can't have one name" {
  contract = `{"name": "c", "cover": {"per_risk": []}}`
  expect program_refusal(contract) is none
  expect program_refusal("{contract}, {contract}") == "two contracts have one name"
}

test "a percentage has to be above 0 and at most 100, and is never rounded" {
  quota = `{"name": "q", "cover": {"quota_share": {"cession": ?, "placement": []}}}`
  for cession in ["0.000001", "100"] { expect program_refusal(quota.replace("?", cession)) is none }

  (cession, reason) = each(
    ("0", "must be above 0 and at most 100"),
    ("100.000001", "must be above 0 and at most 100"),
    ("12.1234567", "must have at most 6 digits after the point"),
    (`5, "cession": 50`, "appears twice"),
  )
  expect program_refusal(quota.replace("?", cession)) is some(text) and text.ends_with(reason)
}

test "a slip that would widen the cover is refused" {
  layer = `{"attachment": 0, "limit": 8, "placement": []}`
  expect_refused(layer.replace(`"attachment": 0`, `"attachment": -1`), "can't be negative")
  no_used = layer.replace("}", `, "annual": {"premium": 7, "reinstatements": []}}`)
  expect_refused(no_used, `annual.used": is needed`)

  misspelled = `{"name": "c", "scope": {"region": ["maule"]}, "cover": {"per_risk": []}}`
  expect program_refusal(misspelled) is some(text) and text.ends_with("Did you mean regions?")
}

test "an empty list in a scope isn't read as a missing one" {
  program = read_program(
    `{"contracts": [{"name": "c", "scope": {"regions": []}, "cover": {"per_risk": []}}]}`
  )
  expect program.contracts[0].scope.regions?.size == 0
}

// What a name is read as: a building's id, and then each kind of name in a contract. A file that's
// refused gives none of them.
fn names_read(typed: Str) -> List<Name> {
  sheet = "id,region,occupancy,loss\n\"{typed}\",maule,public,1"
  terms = `{"contracts": [{"name": "?", "scope": {"buildings": ["?"], "excluded_buildings": ["?"]},`
    + `"cover": {"quota_share": {"cession": 1, "placement": [{"reinsurer": "?", "share": 1}]}}}]}`

  var names = List<Name>()
  _ = names.push(read_losses(sheet).buildings[0].id) catch _ {}
  program = read_program(terms.replace("?", typed)) catch _ { return names }
  contract = program.contracts[0]
  :quota_share(quota) = contract.cover else panic("it's written above")
  names.extend([contract.name, quota.placement[0].reinsurer])
  names.extend(contract.scope.buildings?.keys() else [])
  names.extend(contract.scope.excluded_buildings.keys())
  names
}

test "a name is the same in both files, however its accents were stored" {
  for letter in chars_with(["Latin"]) {
    name = unicode.nfc("Casa {letter}")
    expect names_read(name) == List.filled(5, name)
    expect names_read(unicode.nfd(name)) == List.filled(5, name)
  }
}

test "a character that can't be seen never makes a second name" {
  for unseen in chars_with(["White_Space", "Default_Ignorable_Code_Point"]) + blank_symbols {
    between = if unseen.is_space() { "Los{unseen}Andes" } else { "Los {unseen}Andes" }
    for typed in ["{unseen}Los Andes", "Los Andes{unseen}", between] {
      expect names_read(typed).filter(name => name != "Los Andes") == []
    }
  }
}

test "an id is respelled alike in both files, whether or not its cell is quoted" {
  id = "Vin\u{303}a\u{a0}1\u{37e}2"
  cell = each("?", `"?"`).replace("?", id)
  sheet = "id,region,occupancy,loss\n?,maule,other,100\n"
  text = sheet.replace(",", each(",", ";", "\t", "|")).replace("?", cell)
  expect read_losses(text).buildings[0].id == "Viña 1;2"

  terms = `{"contracts": [{"name": "?", "cover": {"per_risk": []}}]}`.replace("?", id)
  expect read_program(terms).contracts[0].name == "Viña 1;2"
}
