// standover LOG NOTES
//
// Reads both files, and prints which markers are confirmed. Only this module uses ports.
import cli
import io
import system
import ./csv_log
import ./geometry { Length, Tolerance }
import ./nmea
import ./notebook
import ./notes { Written }
import ./options { Options }
import ./receiver_log { ReceiverLog }
import ./report
import ./resets
import ./sentences
import ./sheet
import ./survey

const all_confirmed: u8 = 0
const needs_a_visit: u8 = 1
const bad_input: u8 = 2
const output_lost: u8 = 3

type Failure { exit_code: u8, message: Text }

fn read_bytes(file: cli.File) -> List<u8> {
  io.read(file.path()) catch e { fail Failure { exit_code: bad_input, message: "{e}" } }
}

fn bad_line(file: cli.File, invalid: sheet.Invalid) -> Failure {
  Failure { exit_code: bad_input, message: "{file.text()}:{invalid.line}: {invalid.message}" }
}

fn warn(file: cli.File, message: Str) {
  Log.line("standover: {system.unquoted_line("{file.text()}: {message}")}")
}

fn read<T: Owned>(file: cli.File, parse: fn(Str) -> T fails sheet.Invalid) -> T {
  bytes = read_bytes(file)
  parse(sheet.decode(bytes)) catch e { fail bad_line(file, e) }
}

fn read_recording(file: cli.File, tolerance: Tolerance) -> ReceiverLog {
  claim if succeeds { resets.has_none(result.readings) }

  // The readings are made from the sound sentences alone.
  claim before nmea.parse(given, _) {
    any sentences.scan(_) returned scanned { identical(given, scanned.sound) }
  }

  bytes = read_bytes(file)
  scanned = sentences.scan(bytes)
  if scanned.damage is some(damage) {
    warn(file, "{damage.count} damaged, first on line {damage.first_line}")
  }

  nmea.parse(scanned.sound, tolerance) catch e {
    fail match e {
      sheet.Invalid(invalid) => bad_line(file, invalid)
      nmea.Missing(missing) => Failure {
        exit_code: bad_input,
        message: "{file.text()}: {missing.message}",
      }
    }
  }
}

fn read_nmea(options: Options, pole: Length) -> (ReceiverLog, Written) {
  recorded = read_recording(options.log, options.criteria().tolerance)
  book = read(options.notes, text => notebook.parse(text, pole))
  for reset in book.resets {
    problem = match reset.find(recorded.readings) {
      :before(_) => continue
      :unseen => "not seen in the log"
      :ambiguous => "fits more than one loss of fix"
    }

    warn(options.notes, "reset on line {reset.line} {problem}")
  }

  readings = resets.insert(book.poles.take_off(recorded.readings), book.resets)
  (ReceiverLog(recorded.frame, readings), book.written)
}

fn read_both(options: Options) -> (ReceiverLog, Written) {
  claim never fails Failure { exit_code: 0, .. }

  // --pole is given exactly when --nmea is.
  if options.pole is some(metres) { return read_nmea(options, receiver_log.millimetres(metres)) }

  log = read(options.log, text => csv_log.parse(text, options.criteria().tolerance))
  (log, read(options.notes, text => notes.parse(text)))
}

fn run(options: Options) -> u8 {
  // The crew is told that it may leave exactly when every marker is confirmed.
  claim if succeeds {
    any survey.run(_, _, _, _) returned surveyed {
      (result == 0) == surveyed.markers.all(marker => marker.verdict is :confirmed(_, _))
    }
  }

  claim survey.run.calls.size <= 1
  claim never fails Failure { exit_code: 0, .. }

  (log, written) = read_both(options)

  // Otherwise the wrong file could tell the crew that there's nothing left to do.
  if written.notes.is_empty() {
    fail Failure { exit_code: bad_input, message: "{options.notes.text()}: no marker is named" }
  }

  criteria = options.criteria()
  outcome = survey.run(log.readings, written.notes, criteria, written.ignored)
  output = if options.csv {
    report.accepted_csv(outcome, log.frame)
  } else {
    report.text(outcome, log.frame, criteria)
  }

  io.with_stdout(print => print(output)) catch e {
    fail Failure { exit_code: output_lost, message: "the output is incomplete: {e.text()}" }
  }

  unconfirmed =
    outcome.markers.filter(marker => not marker.is_confirmed()).map(marker => marker.name)
  if unconfirmed.is_empty() { return all_confirmed }

  // The CSV leaves these out, so they have to be named somewhere else.
  if options.csv {
    Log.line("standover: visit again: {system.unquoted_line(unconfirmed.join(", "))}")
  }

  needs_a_visit
}

fn main() -> u8 {
  options = cli.read<Options>("standover") catch e { return cli.report(e) }
  run(options) catch failure {
    io.report(failure.exit_code, "standover: {system.unquoted_line(failure.message)}")
  }
}
