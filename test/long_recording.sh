#!/bin/sh
# Runs the built program on a day-long NMEA log whose true answers are known.
set -eu

# A whole day at 10 readings a second, from noon to noon. Each of 200 markers has a long false fix
# and two true ones, which only noted resets divide. The pole is raised for the last of them. The
# false fix flickers twice, 12 s apart, and a noted reset between those mustn't divide it.
awk '
  # Plain awk has no xor, so it is looked up.
  function xor8(a, b,   bit, sum) {
    for (bit = 1; bit < 256; bit *= 2) if (int(a / bit) % 2 != int(b / bit) % 2) sum += bit
    return sum + 0
  }
  function checksum(text,   at, sum) {
    if (text in sums) return sums[text]
    for (at = 1; at <= length(text); at++) sum = xors[sum * 256 + codes[substr(text, at, 1)]]
    return sums[text] = sum + 0
  }
  function sentence(head, tail,   sum) {
    sum = xors[xors[checksum(head) * 256 + checksum(hhmm)] * 256 + checksum(seconds)]
    printf "$%s%s%s%s*%02X\r\n", head, hhmm, seconds, tail, xors[sum * 256 + checksum(tail)]
  }
  function stand(quality, north, readings) {
    while (readings-- > 0) {
      hhmm = sprintf("%02d%02d", int(now / 36000) % 24, int(now / 600) % 60)
      seconds = sprintf("%05.2f", now % 600 / 10)
      sentence("GNGGA,", sprintf(",60%010.7f,N,02506.0000000,E,%d,12,0.8,%.3f,M,18.000,M,1.0,0000",
        north + int(rand() * 5) * 0.000001, quality, 50 + pole))
      sentence("GNRMC,", ",A,6024.0000000,N,02506.0000000,E,0.0,," (now < 864000 ? "08" : "09") "0127,,,R")
      sentence("GNGST,", ",0.5,,,,0.010,0.010,0.020")
      printf "$%s*%02X\r\n", gsa, checksum(gsa)
      now++
    }
  }
  function note(t, cells) {
    printf "2027-01-%02dT%02d:%02d:%04.1fZ,%s\n", 8 + int(t / 864000), int(t / 36000) % 24,
      int(t / 600) % 60, t % 600 / 10, cells > "notes"
  }
  BEGIN {
    srand(1)
    for (a = 0; a < 256; a++) for (b = 0; b < 256; b++) xors[a * 256 + b] = xor8(a, b)
    for (a = 32; a < 127; a++) codes[sprintf("%c", a)] = a
    gsa = "GNGSA,A,3,02,05,07,09,13,15,18,20,,,,,1.7,0.8,1.5,1"
    print "time,marker,pole,reset" > "notes"
    now = 432000
    for (marker = 0; marker < 200; marker++) {
      north = marker * 0.06
      note(now, ",2,"); pole = 2
      note(now + 100, "M" marker ",2,")
      note(now + 1000, ",,yes")
      note(now + 2060, ",,yes")
      stand(4, north + 0.0003, 2000); stand(5, north + 0.0003, 1)
      stand(4, north + 0.0003, 119); stand(5, north + 0.0003, 1)
      stand(4, north + 0.0003, 1479)
      for (again = 0; again < 2; again++) {
        note(now + 30, ",,yes")
        if (again) { note(now, ",3.6,"); pole = 3.6 }
        stand(5, north, 20); stand(4, north, 300)
      }
      printf "$GNGGA,cut off"
      stand(1, north + 0.03, 80)
    }
  }' > log

"$PROGRAM" log notes --nmea --pole 0 --csv > out 2> err
awk -F, 'NR > 1 && ($2 - 60 - (NR - 2) / 1000) ^ 2 < 1e-14 && $4 == "68.000" && $5 == 2 { right++ }
  END { if (right != 200) { print "only " right " markers are right"; exit 1 } }' out
grep -q 'log: 200 damaged, first on line 16961$' err
test "$(grep -c 'not seen in the log' err)" = 200
test "$(grep -c 'fits more than one loss of fix' err)" = 200

# Warnings that can't be written change nothing either.
if [ -w /dev/full ]; then
  "$PROGRAM" log notes --nmea --pole 0 --csv > again 2> /dev/full
  cmp out again
fi
