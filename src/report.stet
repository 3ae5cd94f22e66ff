// Writes a settlement out.

import csv
import json
import unicode
import ./reinsurance/reinsurance { Losses, Outcome, Payout, Settlement }

pub type Format = statement | json | buildings | cessions

pub fn write(format: Format, losses: Losses, settlement: Settlement) -> Text {
  match format {
    :statement => statement(settlement)
    :json => json.encode(settlement) + "\n"
    :buildings => buildings(losses, settlement)
    :cessions => cessions(settlement)
  }
}

// A sheet of what was recovered and retained for each building.
fn buildings(losses: Losses, settlement: Settlement) -> Text {
  var sheet = csv.Writer.for_people(',', [:words], line_ending: :lf)
  sheet.write_row(["id", "loss", "recovery", "retained"])
  for i, building in losses.buildings {
    retained = settlement.retained_by_building[i]
    sheet.write_row([building.id, "{building.loss}", "{building.loss - retained}", "{retained}"])
  }

  sheet.take_text()
}

// A sheet of what each surplus layer bears for each building.
fn cessions(settlement: Settlement) -> Text {
  var sheet = csv.Writer.for_people(',', [:words, :general, :words], line_ending: :lf)
  sheet.write_row([
    "contract", "layer", "id", "sum_insured", "ceded", "subject_loss", "layer_loss", "recovery",
  ])
  for outcome in settlement.contracts {
    for at, payout in outcome.layers {
      for cession in payout.cessions {
        sheet.write_row([
          outcome.contract,
          "{at + 1}",
          cession.id,
          "{cession.sum_insured}",
          "{cession.ceded}",
          "{cession.subject_loss}",
          "{cession.layer_loss}",
          "{cession.recovery}",
        ])
      }
    }
  }

  sheet.take_text()
}

// A statement for people to read: each party's share, and then each contract's.
fn statement(settlement: Settlement) -> Text {
  var rows = List<List<Text>>()
  rows.push(["Party", "Share of loss", "Reinstatement premium"])
  for name, account in settlement.reinsurers {
    rows.push(row(name, [account.recovery, account.reinstatement_premium]))
  }

  rows.push(row("Retained by the insurer", [settlement.retained]))
  rows.push(row("Total", [settlement.loss, settlement.reinstatement_premium]))

  var text = unicode.format_table(rows, [:left, :right, :right])
  for at, outcome in settlement.contracts { text.add("\n{at + 1}. {contract_section(outcome)}") }
  text
}

fn row(label: Str, amounts: [Int]) -> List<Text> {
  var cells: List<Text> = [label]
  for amount in amounts { cells.push(amount.with_commas()) }
  cells
}

fn contract_section(outcome: Outcome) -> Text {
  var rows = List<List<Text>>()
  for at, payout in outcome.layers { rows.append(layer_rows(at + 1, payout)) }

  "{outcome.contract} pays {outcome.recovery.with_commas()}"
    + " of the {outcome.subject_loss.with_commas()} left in its scope\n"
    + unicode.format_table(rows, [:left, :right, :right])
}

fn layer_rows(number: Int, payout: Payout) -> List<List<Text>> {
  var rows: List<List<Text>> = [["   Layer {number}", "Loss", "Premium"]]
  for payment in payout.payments {
    label = "     {payment.reinsurer}, {payment.share.text().without_trailing_zeros()}%"
    rows.push(row(label, [payment.recovery, payment.reinstatement_premium]))
  }

  if payout.unplaced > 0 { rows.push(row("     Unplaced", [payout.unplaced])) }
  rows.push(row("     Whole layer", [payout.loss]))
  if payout.annual is some(annual) {
    rows.push(row("     Restored", [annual.restored]))
    rows.push(row("     Used this year", [annual.used]))
    rows.push(row("     Remaining this year", [annual.remaining]))
  }

  rows
}
