// What the report says of the markers that need another visit.
import server/scenarios { CommandResult }
import ./command { grid_log, notes_at, rows }
import ./main { run_on }

test "a lone unsteady fix is listed for another visit, with each of its spells" with scenarios {
  readings = [
    rows("float", "100.300", [0, 10]),
    rows("fixed", "100.000", [20, 30, 40]),
    rows("fixed", "100.400", [50, 60]),
  ]
  written = notes_at([(30, "Pin"), (100, "Pin"), (200, "Oak")])
  expect run_on(grid_log(readings), written) == CommandResult {
    exit_code: 1,
    stdout: """
      0 of 2 markers confirmed, by at least 2 fixes within 0.030 m (0.060 m in height).

      REJECTED SPELLS
      marker  fix  from (UTC)             for  readings     east    north  height   pole  why
      Pin       -  2027-01-08 09:00:00  0m10s         2  100.300  500.000  50.000  2.000  not fixed
      Pin       1  2027-01-08 09:00:20  0m20s         3  100.000  500.000  50.000  2.000  this fix gave more than one position
      Pin       1  2027-01-08 09:00:50  0m10s         2  100.400  500.000  50.000  2.000  this fix gave more than one position

      NOTES MADE AT NO STOP
      line  marker  time (UTC)
         3  Pin     2027-01-08 09:01:40
         4  Oak     2027-01-08 09:03:20

      VISIT AGAIN
      marker  why
      Pin     too few steady fixes: 1 of 1 gave more than one position
      Oak     no stop in the log has a note for it

      """,
  }
}

test "an unsteady fix and a brief one are both listed, and so is a note at no stop" with scenarios {
  readings = [
    rows("float", "100.300", [0, 10]),
    rows("fixed", "100.000", [20, 30, 40]),
    rows("fixed", "100.400", [50, 60]),
    rows("reset", "", [61]),
    rows("fixed", "100.002", [70, 79]),
  ]
  written = notes_at([(30, "P1"), (400, "P2")]) + ",P3\n"
  stdout = """
    0 of 3 markers confirmed, by at least 2 fixes within 0.030 m (0.060 m in height).

    REJECTED SPELLS
    marker  fix  from (UTC)             for  readings     east    north  height   pole  why
    P1        -  2027-01-08 09:00:00  0m10s         2  100.300  500.000  50.000  2.000  not fixed
    P1        1  2027-01-08 09:00:20  0m20s         3  100.000  500.000  50.000  2.000  this fix gave more than one position
    P1        1  2027-01-08 09:00:50  0m10s         2  100.400  500.000  50.000  2.000  this fix gave more than one position
    P1        2  2027-01-08 09:01:10  0m09s         2  100.002  500.000  50.000  2.000  too short

    NOTES MADE AT NO STOP
    line  marker  time (UTC)
       3  P2      2027-01-08 09:06:40

    VISIT AGAIN
    marker  why
    P1      too few steady fixes: 1 of 1 gave more than one position
    P2      no stop in the log has a note for it
    P3      no stop in the log has a note for it

    """
  expect run_on(grid_log(readings), written) == CommandResult { exit_code: 1, stdout }
}

test "a stop with two markers' notes is listed under each, as it was first spelt" with scenarios {
  readings = [
    rows("fixed", "100.000", [0, 10]),
    rows("reset", "", [11]),
    rows("fixed", "100.004", [20, 30]),
  ]
  written = notes_at([(5, "Oak"), (22, "OAK"), (25, "Elm")])
  stdout = """
    0 of 2 markers confirmed, by at least 2 fixes within 0.030 m (0.060 m in height).

    REJECTED SPELLS
    marker  fix  from (UTC)             for  readings     east    north  height   pole  why
    Oak       1  2027-01-08 09:00:00  0m10s         2  100.000  500.000  50.000  2.000  the stop has two markers' notes
    Oak       2  2027-01-08 09:00:20  0m10s         2  100.004  500.000  50.000  2.000  the stop has two markers' notes
    Elm       1  2027-01-08 09:00:00  0m10s         2  100.000  500.000  50.000  2.000  the stop has two markers' notes
    Elm       2  2027-01-08 09:00:20  0m10s         2  100.004  500.000  50.000  2.000  the stop has two markers' notes

    VISIT AGAIN
    marker  why
    Oak     its stop also has a note for another marker: mend the notes, or lower --radius
    Elm     its stop also has a note for another marker: mend the notes, or lower --radius

    """
  expect run_on(grid_log(readings), written) == CommandResult { exit_code: 1, stdout }
}

test "fixes that agree but are too few are listed, by the thresholds given" with scenarios {
  readings = [
    rows("fixed", "100.000", [0, 5]),
    rows("float", "100.300", [6, 8]),
    rows("fixed", "100.004", [10, 15]),
    rows("lost", "", [16, 18]),
    rows("fixed", "100.008", [20, 25], "52.090"),
  ]
  flags = "--fixes 4 --min-loss 2s --min-stay 5s --height-tolerance 0.09"
  stdout = """
    0 of 1 marker confirmed, by at least 4 fixes within 0.030 m (0.090 m in height).

    REJECTED SPELLS
    marker  fix  from (UTC)             for  readings     east    north  height   pole  why
    P1        1  2027-01-08 09:00:00  0m05s         2  100.000  500.000  50.000  2.000  only 2 other fixes agree
    P1        2  2027-01-08 09:00:10  0m05s         2  100.004  500.000  50.000  2.000  only 2 other fixes agree
    P1        3  2027-01-08 09:00:20  0m05s         2  100.008  500.000  50.090  2.000  only 2 other fixes agree

    VISIT AGAIN
    marker  why
    P1      only 3 independent fixes: reset the receiver, and take 1 more

    """
  expect run_on(grid_log(readings), notes_at([(3, "P1")]), flags)
    == CommandResult { exit_code: 1, stdout }
}
