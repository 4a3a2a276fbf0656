import system { FakeEnv }
import ./fieldwork { usual }

fn criteria_for(flags: Str) -> Criteria {
  arguments = "log notes {flags}".words().map(word => copy word)
  with Env = FakeEnv { arguments } { cli.read<Options>("standover").criteria() }
}

test "the defaults are those that the other tests use" { expect criteria_for("") == usual }

test "each option sets its own threshold" {
  expect criteria_for(
    "-t 0.011 --height-tolerance 0.012 --fixes 13 --min-loss 14s --min-stay 15s --max-gap 16s "
      + "--steady 0.017 --radius 18 --min-sats 19 --max-pdop 20 --max-accuracy 0.021"
  )
    == Criteria {
      tolerance: Tolerance { horizontal: 11, vertical: 12 },
      quorum: 13,
      min_loss: 14s,
      min_stay: 15s,
      max_gap: 16s,
      steady: 17,
      radius: 18_000,
      min_satellites: 19,
      max_pdop: 20.0,
      max_accuracy: 21,
    }
}

test "the height tolerance is twice the tolerance, unless it's given" {
  expect criteria_for("-t 0.02").tolerance == Tolerance { horizontal: 20, vertical: 40 }
}
