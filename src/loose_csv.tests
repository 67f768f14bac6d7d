import csv

table Piece | typed: Str {
  letter    | "đ"
  comma     | ","
  quote     | "\""
  quoted    | "\"a\""
  lf        | "\n"
  cr        | "\r"
  crlf      | "\r\n"
}

test "up to its first mistake, any text is split as the strict reader splits it" (
  pieces: List<Piece>,
) {
  text = "{pieces.map(piece => piece.typed).join("")}\n"
  marked = each("", "\u{feff}") + text  // Only the loose reader skips a byte-order mark.
  var strict = csv.reader_with_blank_lines(text, ','), loose = Reader(marked)
  while loose.next() {
    has_row = strict.next() catch _ {
      expect loose.is_garbled
      return
    }

    expect has_row and not loose.is_garbled and not loose.is_cut_off
    expect loose.cells == strict.row and loose.line == strict.line
  }

  expect not strict.next()
}
