// These tests run the real main on a simulated machine.

import json
import tasks
import server/scenarios { CommandResult, run_command, write_file }

const losses_csv: Str = embed "../example/losses.csv"
const contracts_json: Str = embed "../example/contracts.json"
const surplus_csv: Str = embed "../example/surplus.csv"
const surplus_json: Str = embed "../example/surplus.json"
const first_csv: Str = embed "../example/first.csv"
const first_json: Str = embed "../example/first.json"
const readme: Str = embed "../README.md"
const statement: Str = embed "../example/statement.txt"

fn with_example(scene: fn()) {
  files = [("losses.csv", losses_csv), ("contracts.json", contracts_json)]
  scenarios.run(main, autostart: false, files: files.map(x => (x.0, x.1.bytes)), scene)
}

fn refused(exit_code: u8, message: Str) -> CommandResult {
  CommandResult { exit_code, stderr: "quake-loss: {message}\n" }
}

test "README.md's first example runs as shown" with scenarios {
  with_example(() => {
    write_file("first.csv", first_csv)
    write_file("first.json", first_json)
    result = run_command("first.csv first.json")
    expect result.exit_code == 0
    expect readme.contains("```csv\n{first_csv}```") and readme.contains("```json\n{first_json}```")
    expect readme.contains("```text\n{result.stdout}```")
  })
}

test "the example's statement" with scenarios {
  with_example(() => {
    expect run_command("losses.csv contracts.json") == CommandResult { stdout: statement }
  })
}

test "the example's buildings" with scenarios {
  with_example(() => {
    sheet = """
      id,loss,recovery,retained
      Planta Talcahuano,9000000000,8400000000,600000000
      Torre Concepción,4200000000,3569999999,630000001
      Viña Curicó,1500000000,1275000000,225000000
      Mall Talca,2600000000,2300000000,300000000
      Edificio Ñuñoa,800000000,640000000,160000000
      Casa Constitución,95000001,80750001,14250000

      """
    expect run_command("losses.csv contracts.json --format buildings")
      == CommandResult { stdout: sheet }
  })
}

test "the example surplus's cessions" with scenarios {
  with_example(() => {
    write_file("surplus.csv", surplus_csv)
    write_file("surplus.json", surplus_json)
    sheet = """
      contract,layer,id,sum_insured,ceded,subject_loss,layer_loss,recovery
      Surplus,1,shop,400,300,200,150,120
      Surplus,1,mill,2000,200,1000,100,80
      Surplus,2,mill,2000,250,1000,125,100

      """
    expect run_command("surplus.csv surplus.json --format cessions")
      == CommandResult { stdout: sheet }
  })
}

test "the JSON has the parties' shares, and the `used` for the next earthquake" with scenarios {
  with_example(() => {
    result = json.parse(run_command("losses.csv contracts.json --format json").stdout)
    expect result.at("retained").int() == 1_929_250_001
    expect result.at("reinsurers").at("Pacific Re").at("reinstatement_premium").int() == 185_850_000
    layer = result.at("contracts").item(2).at("layers").item(0)
    expect layer.at("annual").at("used").int() == 5_000_000_000
  })
}

test "a file that's wrong or missing is named, and nothing is printed" with scenarios {
  with_example(() => {
    write_file("twice.csv", "id,region,occupancy,loss\na,maule,public,1\na,maule,public,1\n")
    expect run_command("twice.csv contracts.json")
      == refused(1, "twice.csv: the building a is listed twice")
    expect run_command("losses.csv losses.csv")
      == refused(1, "losses.csv: must be JSON, but has a syntax error at byte 0")
    expect run_command("losses.csv x") == refused(2, "x: no such file or folder")
    expect run_command("losses.csv").exit_code == 2
  })
}

test "a repeat of a column that's read is named, and nothing is printed" with scenarios {
  with_example(() => {
    column = each("loss", "sum_insured")
    write_file("two.csv", "id,region,occupancy,loss,{column},{column}\na,maule,other,100,100,100\n")
    expect run_command("two.csv contracts.json")
      == refused(1, "two.csv: {column}: two columns have the same name, on line 1")
  })
}

// Runs a sheet through no contracts, and prints its buildings.
fn run_sheet(sheet: [u8]) -> CommandResult {
  write_file("sheet.csv", sheet)
  write_file("none.json", `{"contracts": []}`)
  run_command("sheet.csv none.json --format buildings")
}

const one_loss = CommandResult { stdout: "id,loss,recovery,retained\na,100,0,100\n" }
const uneven_row = "sheet.csv: a row has a different number of cells than the header"

test "an ignored heading can win the separator for the comma, unless it's quoted" with scenarios {
  with_example(() => {
    expect run_sheet("id;region;occupancy;loss;x,id,region,occupancy,loss\na;maule;other;100;\n")
      == refused(1, "{uneven_row}, on line 2")
    expect run_sheet(
      "id;region;occupancy;loss;\"x,id,region,occupancy,loss\"\na;maule;other;100;\n"
    ) == one_loss
  })
}

test "a short row is refused, even if its only cell is ignored" with scenarios {
  with_example(() => {
    start = "nota;id;region;occupancy;loss\nx;a;maule;other;100\n"
    expect run_sheet(start + "x,b,maule,other,900\n") == refused(1, "{uneven_row}, on line 3")
    expect run_sheet(start + "x;;;;\n") == one_loss
  })
}

test "a heading with a capital is another column" with scenarios {
  with_example(() => {
    expect run_sheet("id,region,occupancy,loss,Loss\na,maule,other,100,5\n") == one_loss
    reason = "loss: there's no column with this name (no field matches 'Loss'), on line 1"
    expect run_sheet("id,region,occupancy,Loss\na,maule,other,100\n")
      == refused(1, "sheet.csv: {reason}")
  })
}

test "a sheet in Latin-1 can't be read, even if just an ignored cell shows it" with scenarios {
  with_example(() => {
    sheet = concat(["id,region,occupancy,loss,nota\na,maule,other,100,Vi", [0xf1], "a\n"])
    expect run_sheet(sheet) == refused(2, "sheet.csv: it isn't UTF-8 text")
  })
}

test "a missing sum insured is named in every format, and nothing is printed" with scenarios {
  with_example(() => {
    write_file("blank.csv", "id,region,occupancy,loss,sum_insured\nmill,maule,industrial,1000,\n")
    write_file(
      "surplus.json",
      `{"contracts": [{"name": "S", "cover": {"surplus": {"retention": 100, "layers": []}}}]}`,
    )
    reason = "the building mill has a loss and no sum insured, which the surplus S needs"
    expect run_command("blank.csv surplus.json --format {each(report.Format.all).name}")
      == refused(1, "blank.csv: {reason}")
  })
}

// Runs the example's losses through one contract, whose cover has this basis where its `?` is.
fn run_with_basis(cover: Str, basis: Str) -> CommandResult {
  terms = cover.replace("?", "\"basis\": {basis}")
  write_file("basis.json", `{"contracts": [{"name": "G", "cover": {` + terms + "}}]}")
  run_command("losses.csv basis.json")
}

test "a quota share's basis is gross, net or null, and nothing else" with scenarios {
  with_example(() => {
    quota = `"quota_share": {"cession": 30, ?, "placement": []}`
    for basis in [`"gross"`, `"net"`, "null"] { expect run_with_basis(quota, basis).exit_code == 0 }

    for basis in [
      `"original"`,
      "true",
      `"Gross"`,
      `""`,
      "1",
      `["gross"]`,
      `{"gross": null}`,
      `{"gross": []}`,
      `{"gross": {}}`,
    ] {
      result = run_with_basis(quota, basis)
      expect result.exit_code == 1 and result.stdout == ""
      expect result.stderr.contains("quota_share.basis")
    }
  })
}

test "no other kind of cover has a basis" with scenarios {
  with_example(() => {
    cover = each(
      `"surplus": {"retention": 400, ?, "layers": []}`,
      `"surplus": {"retention": 400, "layers": [{"lines": 4, ?, "placement": []}]}`,
      `"catastrophe": [{"attachment": 0, "limit": 10, ?, "placement": []}]`,
      `"per_risk": [{"attachment": 0, "limit": 10, ?, "placement": []}]`,
    )
    result = run_with_basis(cover, each(`"gross"`, `"net"`, "null"))
    expect result.exit_code == 1 and result.stdout == ""
    expect result.stderr.ends_with("isn't allowed here\n")
  })
}

test "--help prints the usage" with scenarios {
  with_example(() => {
    result = run_command("--help")
    expect result.exit_code == 0 and result.stderr == ""
    expect result.stdout.starts_with("usage: quake-loss [options] LOSSES CONTRACTS\nShows what ")
    expect result.stdout.ends_with("\n  -h, --help\n")
  })
}

test "a name can't send control characters to the terminal" with scenarios {
  with_example(() => {
    (name, path) = each(
      ("Andes", "contracts[0].cover.per_risk[0].placement[0].reinsurer"),
      ("Cata", "contracts[2].name"),
    )
    write_file("odd.json", contracts_json.replace(name, `A\u001b`))
    expect run_command("losses.csv odd.json")
      == refused(1, "odd.json: \"{path}\": can't have a line break, a tab or a control character")
  })
}

test "a building's id can't send control characters to the terminal" with scenarios {
  with_example(() => {
    write_file("odd.csv", losses_csv.replace("Mall", "\u{1b}[1A\u{1b}[2KMall"))
    expect run_command("odd.csv contracts.json --format buildings")
      == refused(1, "odd.csv: id: can't have a line break, a tab or a control character, on line 5")
  })
}

test "an excluded building recovers nothing, however its id was typed" with scenarios {
  with_example(() => {
    // The tilde is a character of its own, or the spaces are no-break ones.
    id = each("Vin\u{303}a Curicó", "Viña Curicó\u{a0}", "Viña\u{a0}Curicó")
    write_file("typed.csv", "id,region,occupancy,loss\n{id},maule,agricultural,100\n")
    write_file(
      "excluded.json",
      `{"contracts": [{"name": "q", "scope": {"excluded_buildings": ["Viña Curicó"]}, "cover":`
        + `{"quota_share": {"cession": 50, "placement": [{"reinsurer": "A", "share": 100}]}}}]}`,
    )
    expect run_command("typed.csv excluded.json --format buildings")
      == CommandResult { stdout: "id,loss,recovery,retained\nViña Curicó,100,0,100\n" }
  })
}

test "a blank after an excluded building's id can't slip it past the scope" with scenarios {
  with_example(() => {
    sheet = "id,region,occupancy,loss\nhouse,maule,residential,200\nmill?,biobio,industrial,800\n"
    write_file(
      "half.json",
      `{"contracts": [{"name": "q", "scope": {"excluded_buildings": ["mill"]}, "cover":`
        + `{"quota_share": {"cession": 50, "placement": [{"reinsurer": "A", "share": 100}]}}}]}`,
    )
    write_file("plain.csv", sheet.replace("?", ""))
    expect run_command("plain.csv half.json --format buildings")
      == CommandResult { stdout: "id,loss,recovery,retained\nhouse,200,100,100\nmill,800,0,800\n" }

    write_file("odd.csv", sheet.replace("?", each("\u{2800}", "\u{fffc}", "\u{1d159}")))
    reason = "can't have an invisible character, or any space but the ordinary one"
    expect run_command("odd.csv half.json") == refused(1, "odd.csv: id: {reason}, on line 3")
  })
}

// Changes one byte of a text, or cuts the text off there.
fn damaged(text: Str, position: u16, new_byte: u8?) -> Text {
  var bytes = copy text.bytes
  at = Int(position) % bytes.size
  if new_byte is some(byte) { bytes[at] = byte } else { bytes.truncate(at) }
  bytes.utf8_lossy()
}

test "damaged input is refused or settled, with no panic or hang" (
  format: report.Format,
  is_losses: Bool,
  position: u16,
  new_byte: u8?,
) {
  (sheet, contracts) = each((losses_csv, contracts_json), (surplus_csv, surplus_json))
  losses_text: Text = if is_losses { damaged(sheet, position, new_byte) } else { sheet }
  terms: Text = if is_losses { contracts } else { damaged(contracts, position, new_byte) }
  tasks.isolated(limits: tasks.Limits { cpu: :total(1s), memory: 1 << 28 }, () => {
    losses = input.read_losses(losses_text) catch _ { return }
    program = input.read_program(terms) catch _ { return }
    settlement = settle(losses, program) catch _ { return }
    _ = report.write(format, losses, settlement)
  })
}
