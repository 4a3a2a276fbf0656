// Each sound sentence with its line, and then the damage.
fn found(bytes: [u8]) -> Text {
  scanned = scan(bytes)
  var words = scanned.sound.map(each => "{each.line}:{each.body.utf8_lossy()}")
  if scanned.damage is some(damage) { words.push("{damage.count} from {damage.first_line}") }
  words.join(" ")
}

test "a sentence is sound if its checksum is right, in either case" {
  expect found("$Az*3B\r\n$Az*3b\n\n$AB*03") == "1:Az 2:Az 4:AB"
}

test "whatever lies between sentences is skipped" {
  expect found(concat(["B*03\r\n", [0xb5, 0x62, 0, '\r', '*'], "$AB*03$Az*3B7\n"])) == "2:AB 2:Az"
  expect found("") == ""
}

test "a `$` that begins no sound sentence is damaged, and the next sentence is still read" {
  damaged = each("$AB*04", "$AB*3", "$AB*+3", "$AB* 3", "$AB*", "$AB", "$", "$A\nB*09", "$A\rB*0E")
  expect found("$AB*03\n{damaged}") == "1:AB 1 from 2"
  expect found("{damaged}$Az*3B").ends_with(":Az 1 from 1")
}

test "a checksum that takes in another `$` doesn't count" {
  expect found("\n$A$B*27\n$") == "3 from 2"
}

test "a `*` that no correct checksum follows is part of the sentence" {
  expect found("$A*B*29") == "1:A*B"
}

test "no sentence is sound with one byte of its body changed" {
  byte = u8(each(0..256))
  for at in 1..12 {
    var bytes = copy "$GPGSV,1,1,0*49\r\n".bytes
    is_changed = bytes[at] != byte
    bytes[at] = byte
    expect scan(bytes).sound.is_empty() == is_changed
  }
}
