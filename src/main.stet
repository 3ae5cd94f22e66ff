// The command that drives the library. It's the only module that reads or prints anything.

import cli
import io
import system
import ./input
import ./reinsurance/reinsurance { settle }
import ./report

// Shows what each reinsurer pays for one earthquake, and what the insurer keeps.
data Options {
  // a CSV file with the columns id, region, occupancy, loss and optionally sum_insured
  losses: cli.File,
  contracts: cli.File,  // a JSON file with the contracts, in the order that they apply
  format: report.Format = :statement,  // what to print
}

Options is cli.Cli {
  losses as "LOSSES", contracts as "CONTRACTS", format as "--format"
}

data Failure { exit_code: u8, message: Text }

fn read(file: cli.File) -> Text {
  io.read_text(file.path()) catch e { fail Failure { exit_code: 2, message: e.unquoted() } }
}

fn invalid(file: cli.File, reason: Str) -> Failure {
  Failure { exit_code: 1, message: "{file.text()}: {reason}" }
}

fn run(options: Options) -> Text {
  losses_text = read(options.losses)
  contracts_text = read(options.contracts)
  losses = input.read_losses(losses_text) catch e { fail invalid(options.losses, "{e}") }
  program = input.read_program(contracts_text) catch e { fail invalid(options.contracts, "{e}") }
  settlement = settle(losses, program) catch e { fail invalid(options.losses, "{e}") }

  report.write(options.format, losses, settlement)
}

// `Console.print` or `io.with_stdout` would end the program with 141 if the reader had gone.
fn print(output: Str) -> u8 {
  io.write_stdout(output) catch e {
    return complain(Failure { exit_code: 3, message: "the output is incomplete: {e.text()}" })
  }

  0
}

fn complain(failure: Failure) -> u8 {
  io.report(failure.exit_code, "quake-loss: {system.unquoted_line(failure.message)}")
}

fn main() -> u8 {
  options = cli.read<Options>("quake-loss", prints_help: false) catch e {
    if e.reason is not :help { return cli.report(e) }
    return print(e.help.map(line => "{line.unquoted()}\n").join(""))
  }

  output = run(options) catch failure { return complain(failure) }
  print(output)
}
