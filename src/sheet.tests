// The first cell of each row, or the line at which the text was refused.
fn first_cells(text: Str) -> Text {
  var cells = List<Text>()
  {
    var rows = open(text, [])
    while next(edit rows) { cells.push(rows.row[0]) }
  } catch e {
    return "refused at {e.line}"
  }

  cells.join(" ")
}

type Row = Int where 0 <= it <= 3  // Row 0 is the header, and one more row follows these.
type Column = Int where 0 <= it <= 2
type Mark = alone | before | after
data Quote { row: Row, column: Column, mark: Mark }

test "stray quotes never leave a file with fewer rows" (quotes: List<Quote>, is_crlf: Bool) {
  var cells = List.filled_by(5, row => List.filled_by(3, column => "r{row}c{column}"))
  for quote in quotes.first_items(4) {
    edit cell = cells[quote.row][quote.column]
    cell = match quote.mark {
      :alone => "\""
      :before => "\"{cell}"
      :after => "{cell}\""
    }
  }

  read = first_cells(cells.map(row => row.join(",")).join(if is_crlf { "\r\n" } else { "\n" }))
  expect read.starts_with("refused") or read.count(" ") == 3
}

test "a cell may have several lines, unless the last could be a row of its own" {
  (remark, expected) = each(
    ("bent, rusty\nby the oak, north side", "a b"),
    ("bent\r\n", "a b"),
    ("bent\nby the oak, north side, low", "refused at 2"),
  )
  expect first_cells("marker,time,remark\na,,\"{remark}\"\nb,,\n") == expected
  expect first_cells("marker,remark,time\na,\"bent\nand low, by the oak\",\nb,,\n") == "a b"
}
