// standover LOG NOTES
//
// Reads both files, and prints which markers are confirmed. Only this module uses ports.
import cli
import io
import system
import ./notes
import ./options { Options }
import ./receiver_log
import ./report
import ./sheet
import ./survey

const all_confirmed: u8 = 0
const needs_a_visit: u8 = 1
const bad_input: u8 = 2
const output_lost: u8 = 3

type Failure { exit_code: u8, message: Text }

fn read<T: Owned>(file: cli.File, parse: fn(Str) -> T fails sheet.Invalid) -> T {
  bytes = io.read(file.path()) catch e { fail Failure { exit_code: bad_input, message: "{e}" } }
  parse(sheet.decode(bytes)) catch e {
    fail Failure { exit_code: bad_input, message: "{file.text()}:{e.line}: {e.message}" }
  }
}

fn run(options: Options) -> u8 {
  // The crew is told that it may leave exactly when every marker is confirmed.
  claim if succeeds {
    any survey.run(_, _, _) returned surveyed {
      (result == 0) == surveyed.markers.all(marker => marker.verdict is :confirmed(_, _))
    }
  }

  claim survey.run.calls.size <= 1
  claim never fails Failure { exit_code: 0, .. }

  log = read(options.log, text => receiver_log.parse(text))
  written = read(options.notes, text => notes.parse(text))

  // Otherwise the wrong file could tell the crew that there's nothing left to do.
  if written.is_empty() {
    fail Failure { exit_code: bad_input, message: "{options.notes.text()}: no marker is named" }
  }

  criteria = options.criteria()
  outcome = survey.run(log.readings, written, criteria)
  output = if options.csv {
    report.accepted_csv(outcome, log.frame)
  } else {
    report.text(outcome, log.frame, criteria)
  }

  io.with_stdout(print => print(output)) catch e {
    fail Failure { exit_code: output_lost, message: "the output is incomplete: {e.text()}" }
  }

  unconfirmed =
    outcome.markers.filter(marker => not marker.is_confirmed()).map(marker => marker.name)
  if unconfirmed.is_empty() { return all_confirmed }

  // The CSV leaves these out, so they have to be named somewhere else.
  if options.csv {
    Log.line("standover: visit again: {system.unquoted_line(unconfirmed.join(", "))}")
  }

  needs_a_visit
}

fn main() -> u8 {
  options = cli.read<Options>("standover") catch e { return cli.report(e) }
  run(options) catch failure {
    io.report(failure.exit_code, "standover: {system.unquoted_line(failure.message)}")
  }
}
