// Draws a day that crosses midnight, and writes it twice: as a receiver records it, with damage,
// and as the surveyor would have converted it to CSV by hand. It uses none of the program's code.
import random { Rng }
import time
import ./recording { gsa, gst, sentence }

pub data Files { log: List<u8>, notes: Text }
pub data Twins { nmea: Files, csv: Files, damaged: Int }

data Epoch {
  time: Moment,
  quality: Int,
  north: Int,     // In billionths of a degree, from 60° N.
  altitude: Int,  // In tenths of a millimetre.
  satellites: Text,
  pdop: Text?,          // A GSA follows, if there's one of these.
  errors: (Int, Int)?,  // And a GST, in tenths of a millimetre.
}

type Remark = marker(Int) | pole(Int) | reset | ignore_for(Duration)
data Row { time: Moment, remark: Remark }

const statuses: [Str; 10] = [
  "lost", "single", "dgps", "single", "fixed", "float", "lost", "lost", "lost", "dgps",
]

// This is 2 m, in tenths of a millimetre.
const first_pole = 20_000

pub fn Twins.new(seed: u32) -> Twins {
  var rng = random.new(seed)
  (epochs, rows) = draw(edit rng)
  (log, damaged) = write_nmea(epochs, edit rng)
  var nmea_notes = "time,marker,pole,reset,ignore_until\n", csv_notes = "time,marker,ignore_until\n"
  for row in rows {
    nmea_notes.add(match row.remark {
      :marker(pin) => "{row.time},P{pin},{metres(pole_at(row.time, rows))},,\n"
      :pole(height) => "{row.time},,{metres(height)},,\n"
      :reset => "{row.time},,,yes,\n"
      :ignore_for(length) => "{row.time},,,,{row.time + length}\n"
    })

    csv_notes.add(match row.remark {
      :marker(pin) => "{row.time},P{pin},\n"
      :ignore_for(length) => "{row.time},,{row.time + length}\n"
      else => "\n"
    })
  }

  Twins {
    nmea: Files { log, notes: nmea_notes },
    csv: Files { log: write_csv(epochs, rows).into_bytes(), notes: csv_notes },
    damaged,
  }
}

// At each pin, short losses of fix alternate with fixes, some of them false or weak.
fn draw(edit rng: Rng) -> (List<Epoch>, List<Row>) {
  var epochs = List<Epoch>(), rows = List<Row>(), pole = first_pole
  var now = Moment.from_seconds(1_798_761_600 - rng.below(200))  // This is just before 2027.
  for pin in 0..1 + rng.below(2) {
    rows.push(Row { time: now + 1s * rng.below(40), remark: :marker(pin) })
    for stretch in 0..2 * (1 + rng.below(4)) {
      is_fix = stretch % 2 == 1
      quality = if is_fix { 4 } else { rng.below(10) }
      north = pin * 500_000 + if rng.below(6) == 0 { 5000 } else { 0 }
      if rng.below(2) == 0 {
        rows.push(Row { time: now + 1s * (rng.below(25) - 12), remark: :reset })
      }

      if rng.below(8) == 0 {
        rows.push(Row { time: now + 1s * rng.below(10), remark: :ignore_for(1s * rng.below(20)) })
      }

      while rng.below(4) == 0 {
        pole = 5000 * rng.below(8)
        rows.push(Row { time: now + 1s * rng.below(2), remark: :pole(pole) })
      }

      for _ in 0..if is_fix { 5 + rng.below(6) } else { 1 + rng.below(3) } {
        scale = 95 + rng.below(7)
        epochs.push(Epoch {
          time: now,
          quality,
          north: north + 5 * rng.below(20),
          altitude: 520_000 + pole + rng.below(200),
          satellites: ["", "04", "05", "12"][rng.below(4)],
          pdop: if rng.below(4) == 0 { ["", "1.7", "6.0", "6.1"][rng.below(4)] } else { none },
          errors: if rng.below(4) == 0 { (3 * scale, 4 * scale) } else { none },
        })

        now += 500ms * rng.below(if is_fix { 12 } else { 5 })
      }
    }
  }

  rng.shuffle(edit rows)
  (epochs, rows)
}

fn metres(tenths: Int) -> Text { "{tenths / 10_000}.{(tenths % 10_000).zero_pad(4)}" }

fn pole_at(moment: Moment, rows: [Row]) -> Int {
  var since = Moment.epoch(), pole = first_pole
  for row in rows {
    if row.remark is :pole(height) and since <= row.time <= moment {
      since = row.time
      pole = height
    }
  }

  pole
}

// Among the epochs within 10 s, returns where each unbroken run of those without a fix begins.
fn losses_near(moment: Moment, epochs: [Epoch]) -> List<Int> {
  near = List.filled_by(epochs.size, at => at).filter(at => (epochs[at].time - moment).abs() <= 10s)
  unfixed = near.filter(at => epochs[at].quality != 4)
  unfixed.filter(at => not unfixed.has(at - 1))
}

fn write_csv(epochs: [Epoch], rows: [Row]) -> Text {
  resets = rows.filter(row => row.remark is :reset).map(row => losses_near(row.time, epochs))
  var log = "time,status,lat,lon,height,pole,sats,pdop,accuracy\n", pdop = "", accuracy = ""
  for at, epoch in epochs {
    for _ in 0..resets.count(losses => losses == [at]) { log.add("{epoch.time},reset,,,,,,,\n") }
    if epoch.pdop is some(given) { pdop = given }
    if epoch.errors is some((a, b)) { accuracy = metres((a * a + b * b).isqrt()) }
    log.add("{epoch.time},{statuses[epoch.quality]},60.{epoch.north.zero_pad(9)},-25.1,")
    log.add("{metres(epoch.altitude - 120_700)},{metres(pole_at(epoch.time, rows))},")
    log.add("{epoch.satellites},{pdop},{accuracy}\n")
  }

  log
}

// Returns the recording, and how many of its sentences are damaged.
fn write_nmea(epochs: [Epoch], edit rng: Rng) -> (List<u8>, Int) {
  var log = List<u8>(), damaged = 0
  surely_dated = rng.below(epochs.size)
  for at, epoch in epochs {
    (day, clock) = (time.date(epoch.time), "{epoch.time}"[11..23].replace(":", ""))
    date = "{day.day.zero_pad(2)}{day.month.zero_pad(2)}{day.year % 100}"
    var bodies: List<Text> = [
      "GNGGA,{clock},6000.{(6 * epoch.north).zero_pad(8)},N,02506.000000,W,{epoch.quality},"
        + "{epoch.satellites},0.8,{metres(epoch.altitude)},M,-12.07,M,,",
    ]
    if epoch.pdop is some(pdop) { bodies += [gsa("99"), gsa(pdop)] }
    if epoch.errors is some((a, b)) { bodies.push(gst(metres(a), metres(b))) }
    if at == surely_dated or rng.below(8) == 0 {
      bodies.insert(rng.below(bodies.size + 1), "GPRMC,{clock},A,,,,,,,{date},,")
    }

    for body in bodies {
      log.extend(sentence(body))
      if rng.below(6) == 0 {
        log.extend(decoy(clock, edit rng))
        damaged += 1
      }
    }
  }

  (log, damaged)
}

// A sentence that would change the report, but is cut short or has one bit wrong.
fn decoy(clock: Str, edit rng: Rng) -> List<u8> {
  bodies: List<Text> = [
    "GNGGA,{clock},6000.1,N,02506.1,W,{rng.below(6)},12,0.8,99.9,M,,M,,",
    "GPRMC,{clock},A,,,,,,,010199,,",
    gsa("9.9"),
    gst("9", "9"),
  ]
  var bytes = sentence(bodies[rng.below(4)]).into_bytes()
  if rng.below(2) == 0 {
    bytes.truncate(1 + rng.below(bytes.size - 3))
  } else {
    bytes[1 + rng.below(bytes.size - 6)] ^= [u8(1), 0x80][rng.below(2)]
  }

  concat([bytes, [0xb5, 0x62, 0]])
}
