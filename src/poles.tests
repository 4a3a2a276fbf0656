// The pole heights that the notes give for an NMEA log.
import server/scenarios { CommandResult }
import ./command { refusal }
import ./main { run_on }
import ./recording { record, two_fixes }

test "a change of pole applies from its time on, and a pole beside a marker checks it"
    with scenarios {
  written = """
    time,marker,pole
    2027-01-08T09:00:35Z,A,3.60
    2027-01-08T09:00:30Z,,3.0
    2027-01-08T09:00:30Z,,3.6
    2027-01-08T09:00:05Z,A,2
    """
  stdout = "marker,lat,lon,height,fixes\nA,60.40000000,25.10000000,68.003,2\n"
  expect run_on(record(two_fixes("53.606")), written, "--nmea --pole 2.000 --csv")
    == CommandResult { stdout }
}

test "a pole beside a marker doesn't change the height" with scenarios {
  written = "time,marker,pole\n2027-01-08T09:00:35Z,A,3.6\n"
  expected =
    refusal("notes:2: pole is 3.600, but 2.000 is in force then: give the change its own row")
  expect run_on(record(two_fixes("53.606")), written, "--nmea --pole 2") == expected
}

test "notes that only change the pole name no marker" with scenarios {
  written = "time,marker,pole\n2027-01-08T09:00:35Z,,3.6\n"
  expect run_on(record(two_fixes()), written, "--nmea --pole 2")
    == refusal("notes: no marker is named")
}
