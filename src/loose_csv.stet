// Splits CSV that may have mistakes into rows. `csv.LineReader` won't do, since after a mistake in
// one cell it takes the lines of another, properly quoted one for rows.

const cell_ends = ascii_set(",\n")
const only_in_quotes = ascii_set("\"\r")

// The fields are about the row that was read last.
pub type Reader {
  pub readonly line: Size = 1,
  pub readonly cells: List<Text> = [],
  pub readonly is_garbled: Bool = false,  // It has a stray quote or CR, which stays in its cell.

  // Its last cell may be cut short, and others may be missing. Either the row has no line break, or
  // that cell begins with a stray quote, after which there's no telling which commas end cells.
  pub readonly is_cut_off: Bool = false,
  is_being_written: Bool,
  is_last_row: Bool = false,
  rest: Str,
  next_line: Size = 1,
}
  claim @next_line + @rest.size <= Size.largest()

// In a file that's still being written, the lines after a quote that isn't closed yet may be the
// text of a cell. So the row with that quote is the last.
pub fn Reader.new(text: Str, is_being_written: Bool = false) -> Reader {
  Reader { is_being_written, rest: text.trim_prefix("\u{feff}") }
}

// Returns false if no rows are left.
pub fn Reader.next(edit self) -> Bool {
  claim never panics

  if @is_last_row or @rest.is_empty() { return false }
  (@line, @is_garbled, @is_cut_off) = (@next_line, false, false)
  @cells.clear()
  var rest = @rest
  loop {
    invariant rest.size <= @rest.size

    if quoted_cell(rest) is some((inside, after)) {
      if not @is_cut_off { @cells.push(inside.replace("\"\"", "\"")) }
      rest = after
    } else {
      (typed, after) = unquoted_cell(rest)
      if not @is_cut_off { @cells.push(typed) }
      if typed.find_in(only_in_quotes) is not none { @is_garbled = true }
      if rest.strip_prefix("\"") is some(opened) {
        @is_cut_off = true
        if @is_being_written and after_closing_quote(opened) is none { @is_last_row = true }
      }

      rest = after
    }

    rest = rest.strip_prefix(",") else break
  }

  if not rest.starts_with("\n") { @is_cut_off = true }
  rest = rest.trim_prefix("\n")
  @next_line += @rest.first_bytes(@rest.size - rest.size).count("\n")
  @rest = rest
  true
}

// Returns the text between the quotes, and what follows from the comma or LF on. Returns none
// unless the text begins with a quote that's closed at the end of a cell.
fn quoted_cell(text: Str) -> (Str, Str)? {
  from text
  claim if result is some((_, after)) { after.size <= text.size }

  opened = try text.strip_prefix("\"")
  rest = try after_closing_quote(opened)
  (extra, after) = unquoted_cell(rest)
  if extra.is_empty() { (opened.first_bytes(opened.size - rest.size - 1), after) } else { none }
}

// Returns what follows the first quote that isn't doubled.
fn after_closing_quote(text: Str) -> Str? {
  from text
  claim if result is some(after) { after.size < text.size }

  var rest = text
  loop {
    rest = try rest.cut('"').1
    rest = rest.strip_prefix("\"") else return rest
  }
}

// Returns the text up to a comma or a line break, and what follows from the comma or LF on.
fn unquoted_cell(text: Str) -> (Str, Str) {
  from text
  claim result.1.size <= text.size

  end = text.find_in(cell_ends) else text.size
  (typed, after) = (text[..end], text[end..])
  (if after.starts_with(",") { typed } else { typed.trim_suffix("\r") }, after)
}
