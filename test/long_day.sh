#!/bin/sh
# Runs the built program on long, noisy logs whose true answers are known.
set -eu

helpers='
  function clock(t) {
    return sprintf("2027-01-09T%02d:%02d:%02d.%dZ", t / 36000, t / 600 % 60, t / 10 % 60, t % 10)
  }
  function noise() { return (rand() + rand() - 1) * 0.03 }
  function row(status, east) {
    printf "%s,%s,%.4f,%.4f,%.4f,2\n", clock(now), status, east + noise(), noise(), 52 + 2 * noise()
    now += step
  }
  function stand(status, east, readings) { while (readings-- > 0) row(status, east) }
  function reset() { print clock(now) ",reset,,,," }
  BEGIN { srand(1); print "time,status,east,north,height,pole"; print "time,marker" > "notes" }
'

# A whole day at 10 readings a second. Each of 200 markers has a long false fix, and two true ones.
awk "$helpers"'BEGIN {
  step = 1
  for (marker = 0; marker < 200; marker++) {
    east = marker * 50
    reset()
    print clock(now + 100) ",M" marker > "notes"
    stand("fixed", east + 0.6, 2700)
    for (again = 0; again < 2; again++) { reset(); stand("float", east - 0.9, 200); stand("fixed", east, 300) }
    for (walked = 1; walked <= 500; walked++) row("fixed", east + walked / 10)
  }
}' > log
"$PROGRAM" log notes --csv > out
awk -F, 'NR > 1 && ($2 - (NR - 2) * 50) ^ 2 + $3 ^ 2 < 0.01 ^ 2 && $5 == 2 { right++ }
  END { if (right != 200) { print "only " right " markers are right"; exit 1 } }' out

# A receiver that's left on one marker all day, and solves afresh 5,000 times, each a little apart.
awk "$helpers"'BEGIN {
  step = 50
  print clock(100) ",Base" > "notes"
  for (fix = 0; fix < 5000; fix++) { reset(); stand("fixed", rand() * 2, 3) }
}' > log
code=0
"$PROGRAM" log notes > out || code=$?
test "$code" = 1
grep -q 'fixes conflict' out

# A whole day among 1,000 pins that are 2 m apart. Each fix is carried to the next pin and reset on
# arrival, and the note is written while the position wanders 5 m off.
awk "$helpers"'BEGIN {
  step = 1
  for (pin = 0; pin < 1000; pin++) {
    east = pin * 2
    print clock(now + 100) ",P" pin > "notes"
    for (again = 0; again < 2; again++) {
      reset(); stand("single", east - 5, 200); stand("float", east - 0.4, 50); stand("fixed", east, 150)
    }
    for (walked = 1; walked <= 40; walked++) row("fixed", east + walked / 20)
  }
}' > log
"$PROGRAM" log notes --csv > out
awk -F, 'NR > 1 && ($2 - (NR - 2) * 2) ^ 2 + $3 ^ 2 < 0.01 ^ 2 && $5 == 2 { right++ }
  END { if (right != 1000) { print "only " right " pins are right"; exit 1 } }' out

# A whole day at 300 pins, with two false fixes at each, a long silence, and three true ones without
# a note at every third pin. The last stop is the second pin again, under another name.
awk "$helpers"'BEGIN {
  step = 1
  for (pin = 0; pin <= 300; pin++) {
    east = (pin < 300 ? pin : 1) * 50
    print clock(now + 50) ",P" pin > "notes"
    for (again = 0; again < 2; again++) { reset(); stand("fixed", east + 0.5, 300) }
    stand("float", east + 20, 1300)
    if (pin < 300 && pin % 3 == 0) for (again = 0; again < 3; again++) { reset(); stand("fixed", east, 300) }
  }
}' > log
code=0
"$PROGRAM" log notes > out || code=$?
test "$code" = 1
grep -q '^199 of 301 markers confirmed' out
test "$(grep -c 'fixes without a note conflict' out)" = 100
grep -q '^P1  *same place as P300:' out
grep -q '^P300  *same place as P1:' out

# A whole day at 400 pins. The pole slips off each and is put back, and later leans for a whole fix,
# and both are ignored. Then 50,000 more stretches overlap on the last pin, and on all that follows.
awk "$helpers"'
function ignore(from, until) { print clock(from) ",," clock(until) > "rows" }
BEGIN {
  step = 1
  for (pin = 0; pin < 400; pin++) {
    east = pin * 50
    last_pin = now
    print clock(now + 50) ",P" pin "," > "rows"
    reset(); stand("fixed", east, 300)
    ignore(now, now + 409)
    for (out = 1; out <= 5; out++) row("fixed", east + out / 10)
    stand("fixed", east + 0.6, 400)
    for (out = 5; out >= 1; out--) row("fixed", east + out / 10)
    stand("fixed", east, 50)
    ignore(now, now + 599)
    reset(); stand("fixed", east + 0.08, 600)
    reset(); stand("fixed", east, 300)
    for (walked = 1; walked <= 440; walked++) row("fixed", east + walked / 8.8)
  }
  for (more = 50000; more > 0; more--) ignore(last_pin + more % 2000, now)
}' > log
{ echo time,marker,ignore_until; cat rows; } > notes
code=0
"$PROGRAM" log notes > out || code=$?
test "$code" = 1
awk '/^P[0-9]/ && ($2 - substr($1, 2) * 50) ^ 2 + $3 ^ 2 < 0.01 ^ 2 && $5 $6 $7 == "2of2" { right++ }
  END { if (right != 399) { print "only " right " pins are right"; exit 1 } }' out
grep -q '^P399  *no usable fix$' out
grep -q '^Line 3 of the notes ignores 410 positions\.$' out
grep -q '^Line 51201 of the notes ignores 2099 positions\.$' out
test "$(grep -c '^Line .* ignores ' out)" = 50800

# A whole day at 400 pins, on which no fix stands for 10 s without a flicker. The first fix slips,
# which is ignored, and is back for just 2 s. A false fix follows, and then two more true ones.
awk "$helpers"'
function flicker(east,   piece) {
  for (piece = 0; piece < 8; piece++) {
    stand("fixed", east, 40)
    if (piece % 2) stand("float", east + 0.3, 10); else row("fixed", east + 0.2)
  }
  stand("fixed", east, 40)
}
BEGIN {
  step = 1
  for (pin = 0; pin < 400; pin++) {
    east = pin * 50
    print clock(now + 50) ",P" pin "," > "rows"
    reset(); flicker(east)
    print clock(now) ",," clock(now + 309) > "rows"
    for (out = 1; out <= 5; out++) row("fixed", east + out / 10)
    stand("fixed", east + 0.6, 300)
    for (out = 5; out >= 1; out--) row("fixed", east + out / 10)
    stand("fixed", east, 20)
    reset(); flicker(east - 0.6)
    for (again = 0; again < 2; again++) { reset(); flicker(east) }
    for (walked = 1; walked <= 150; walked++) row("fixed", east + walked / 3)
  }
}' > log
{ echo time,marker,ignore_until; cat rows; } > notes
"$PROGRAM" log notes > out
awk '/^P[0-9]/ && ($2 - substr($1, 2) * 50) ^ 2 + $3 ^ 2 < 0.01 ^ 2 && $5 $6 $7 == "3of4" { right++ }
  END { if (right != 400) { print "only " right " pins are right"; exit 1 } }' out
