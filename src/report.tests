import ./input
import ./reinsurance/reinsurance { settle }
import ./reinsurance/samples { chars_with }

// The layer bears 60 + 39 pesos, and is 99% placed. Of those, 30 are restored for free, 60 for half
// the premium, and 9 not at all. The amounts differ, so that one printed in another's place shows.
const contracts = """
  \{"contracts": [\{"name": "Risk", "cover": \{"per_risk": [\{
    "attachment": 10,
    "limit": 60,
    "annual": \{"premium": 800, "reinstatements": [0, 50], "used": 30},
    "placement": [\{"reinsurer": "B", "share": 74.5}, \{"reinsurer": "A", "share": 24.5}]
  }]}}]}
  """

fn written(format: Format, rows: Str = "mill,maule,public,1000\nshed,maule,public,49") -> Text {
  losses = input.read_losses("id,region,occupancy,loss\n" + rows)
  write(format, losses, settle(losses, input.read_program(contracts)))
}

test "the statement has each amount in its place, and shows even one unplaced peso" {
  expect written(:statement) == """
    Party                    Share of loss  Reinstatement premium
    B                                   74                    298
    A                                   24                     98
    Retained by the insurer            951
    Total                            1,049                    396

    1. Risk pays 98 of the 1,049 left in its scope
       Layer 1                Loss  Premium
         B, 74.5%               74      298
         A, 24.5%               24       98
         Unplaced                1
         Whole layer            99
         Restored               90
         Used this year        129
         Remaining this year    51

    """
}

test "the statement shows a layer that nobody underwrote as the insurer's own" {
  losses = input.read_losses("id,region,occupancy,loss\nmill,maule,public,1000")
  program = input.read_program(
    `{"contracts": [{"name": "Cat", "cover": {"catastrophe": [`
      + `{"attachment": 10, "limit": 60, "placement": []}]}}]}`
  )
  expect write(:statement, losses, settle(losses, program)) == """
    Party                    Share of loss  Reinstatement premium
    Retained by the insurer          1,000
    Total                            1,000                      0

    1. Cat pays 0 of the 1,000 left in its scope
       Layer 1        Loss  Premium
         Unplaced       60
         Whole layer    60

    """
}

test "the JSON has every field, under the name that other programs read" {
  expect written(:json)
    == `{"loss":1049,"recovery":98,"retained":951,"reinstatement_premium":396,"reinsurers":{`
      + `"B":{"recovery":74,"reinstatement_premium":298},`
      + `"A":{"recovery":24,"reinstatement_premium":98}},`
      + `"contracts":[{"contract":"Risk","subject_loss":1049,"recovery":98,"layers":[{`
      + `"loss":99,"recovery":98,"unplaced":1,"reinstatement_premium":396,"payments":[`
      + `{"reinsurer":"B","share":74.500000,"recovery":74,"reinstatement_premium":298},`
      + `{"reinsurer":"A","share":24.500000,"recovery":24,"reinstatement_premium":98}],`
      + `"annual":{"used":129,"remaining":51,"restored":90,"premium":400}}]}],`
      + `"retained_by_building":[941,10]}`
      + "\n"
}

test "a building's id can't shift the sheet's columns, or run as a formula" {
  rows = `"Lote 1, ""B""",maule,public,7` + "\n=1+1,maule,public,8"
  expect written(:buildings, rows).lines()
    == ["id,loss,recovery,retained", `"Lote 1, ""B""",7,0,7`, `"'=1+1","8","0","8"`]
}

test "the guarding mark can also fall inside an id" {
  expect written(:buildings, `"Torre A,-B",maule,public,7`).lines()[1]
    == `"Torre A,'-B","7","0","7"`
}

// What's written once `name` has this character added to it, or none if that's refused.
fn written_with(format: Format, name: Str, added: Char) -> Text? {
  sheet = "id,region,occupancy,loss\n\"mill\",maule,public,1000".replace(name, "{name}{added}x")
  terms = contracts.replace(name, "{name}\\u{Int(added).hex(4)}x")
  losses = input.read_losses(sheet) catch _ { return none }
  program = input.read_program(terms) catch _ { return none }
  write(format, losses, settle(losses, program))
}

test "whatever the names hold, no format prints a control character but its own line ends" {
  format = each(Format.all)
  name = each("mill", "Risk", "B")
  controls = chars_with(["Cc", "Zl", "Zp", "Bidi_Control"])
  usual = written_with(format, name, 'ñ') else panic("a letter is accepted")
  line_ends = List.filled(usual.count("\n"), Char('\n'))

  for control in controls {
    output = written_with(format, name, control) else usual
    expect output.chars.filter(c => controls.has(c)) == line_ends
  }
}
