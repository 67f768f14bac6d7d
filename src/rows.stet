// A CSV file's header and rows, as both of its readers see them.
import unicode

pub data Columns { needed: [Str], optional: [Str] = [] }

// `names` are the header's. The row has a cell for each, whatever the file's other rows have.
pub data Row { line: Int, names: [Text], cells: [Text] } where cells.size == names.size

pub data BadRow { line: Int, problem: Text }

pub BadRow is Shown {
  fn text(self) -> Text { "line {@line}: {@problem}" }
}

// A spreadsheet exports a cleared row as empty cells, and it's skipped as a blank line is.
pub fn is_cleared(cells: [Text]) -> Bool { cells.all(text => unicode.trim(text).is_empty()) }

pub fn column_name(heading: Str) -> Text { heading.trim().lower_ascii() }

pub fn header_problem(names: [Text], columns: Columns) -> Text? {
  for column in columns.needed {
    if not names.has(column) { return "there's no column named {column}" }
    if names.count(name => name == column) > 1 { return "two columns are named {column}" }
  }

  for column in columns.optional {
    if names.count(name => name == column) > 1 { return "two columns are named {column}" }
  }

  none
}

pub fn position_of(names: [Text], column: Str) -> Int {
  names.find_where(name => name == column) else panic("the header was checked")
}

pub fn cell(row: Row, column: Str) -> Str { row.cells[position_of(row.names, column)].trim() }

pub fn refuse(row: Row, problem: Str) -> never { fail BadRow { line: row.line, problem } }
