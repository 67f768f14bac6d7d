// Reads the cutting records from the CSV files that the cutting room exports. One bad row refuses
// them all, since a verdict from part of the records could be wrong. The other rows are then only
// read to see what has been withdrawn.
import csv
import unicode
import ./bundles { Bundle, Layers, Name, Side, name_of, parse_number }
import ./loose_csv
import ./records { Records }
import ./shades { Approvals }
import ./withdrawals { Listing }

pub const bundles_file = "bundles.csv"
pub const shades_file = "shades.csv"

pub data BadSheet { file: Text, problem: Text }

pub BadSheet is Shown {
  fn text(self) -> Text { "{@file}: {@problem}" }
}

data BadRow { line: Int, problem: Text }

BadRow is Shown {
  fn text(self) -> Text { "line {@line}: {@problem}" }
}

pub fn parse(bundles_csv: Str, shades_csv: Str) -> Records fails BadSheet {
  claim never panics

  var approvals = Approvals.new()
  for_each_row(shades_file, shades_csv, shade_columns, row => add_shade_row(edit approvals, row))

  var records = Records.new(approvals)
  for_each_row(bundles_file, bundles_csv, bundle_columns, row => {
    bundle = bundle_in(row)
    if not records.add(bundle) { refuse(row, "bundle {bundle.number} is listed twice") }
  })

  records
}

pub data Hold { line: Int, typed: Text, shade: Name }

// Lists the holds in a shades.csv that `parse` accepted.
pub fn holds_in(shades_csv: Str) -> List<Hold> fails BadSheet {
  claim never panics

  var holds = List<Hold>()
  for_each_row(shades_file, shades_csv, shade_columns, row => {
    if held_shade_in(row) is some(shade) {
      holds.push(Hold { line: row.line, typed: cell(row, "shade"), shade })
    }
  })

  holds
}

// These stop nothing, so they may be misspelled.
pub fn unmatched(holds: [Hold], records: Records) -> List<Hold> {
  claim every hold: Hold {
    result.has(hold)
      == (holds.has(hold) and every _, bundle in records.bundles { bundle.shade != hold.shade })
  }

  if holds.is_empty() { return [] }
  var unseen = Set.of(holds.map(hold => hold.shade))
  for _, bundle in records.bundles {
    invariant every hold in holds {
      unseen.has(hold.shade)
        == every number, other in records.bundles { _rest.has(number) or other.shade != hold.shade }
    }

    _ = unseen.swap_remove(bundle.shade)
  }

  holds.filter(hold => unseen.has(hold.shade))
}

// Reads what it can of files that `parse` refused.
pub fn salvage(bundles_csv: Str, shades_csv: Str) -> Listing {
  // Nothing in the text, such as how it ends, can excuse a missing row.
  claim not result.is_being_written
  claim never panics

  var listing = Listing { approvals: Approvals.new() }
  for_each_loose_row(shades_csv, shade_columns, row => {
    if shade_marked_for_hold(row) is some(shade) {
      listing.approvals.hold(shade)
    } else if row.is_well_formed() and not row.is_cut_off {
      // A row that's cut short may name another pair, such as one that has just been withdrawn.
      add_shade_row(edit listing.approvals, row)
    }
  })

  for_each_loose_row(bundles_csv, bundle_columns, row => {
    if not row.is_well_formed() { return }
    bundle = bundle_in(row)
    if listing.bundles.get_or_insert(bundle.number, bundle) != bundle {
      listing.disputed.add(bundle.number)
    }
  })

  listing
}

// ## Rows and cells

data Columns { needed: [Str], optional: [Str] = [] }

// Only a broken file's rows can be garbled or cut off, which `loose_csv.Reader` explains.
data Row {
  line: Int,
  names: [Text],
  cells: [Text],
  is_garbled: Bool = false,
  is_cut_off: Bool = false,
}

fn Row.is_well_formed(self) -> Bool { not @is_garbled and @cells.size == @names.size }

// A spreadsheet exports a cleared row as empty cells, and it's skipped as a blank line is.
fn is_cleared(cells: [Text]) -> Bool { cells.all(text => unicode.trim(text).is_empty()) }

fn next_row(edit reader: csv.Reader) -> Bool {
  while reader.next() {
    if not is_cleared(reader.row) { return true }
  }

  false
}

fn column_name(heading: Str) -> Text { heading.trim().lower_ascii() }

fn header_problem(names: [Text], columns: Columns) -> Text? {
  for column in columns.needed {
    if not names.has(column) { return "there's no column named {column}" }
    if names.count(name => name == column) > 1 { return "two columns are named {column}" }
  }

  for column in columns.optional {
    if names.count(name => name == column) > 1 { return "two columns are named {column}" }
  }

  none
}

fn for_each_row(file: Str, text: Str, columns: Columns, read_row: fn(Row) fails BadRow) {
  // A copy that stopped short could turn shade A12 into A1, and so approve the wrong pair.
  if not text.ends_with("\n") {
    fail BadSheet { file, problem: "it doesn't end with a line break, so it may be cut off" }
  }

  {
    // `named_reader` would refuse two extra columns of the same name.
    var reader = csv.reader(text, ',')
    names: List<Text> = if next_row(edit reader) { reader.row.map(column_name) } else { [] }
    if header_problem(names, columns) is some(problem) {
      fail BadRow { line: reader.line, problem }
    }

    while next_row(edit reader) {
      if reader.row.size != names.size {
        fail csv.ParseError { line: reader.line, kind: :wrong_cell_count }
      }

      read_row(Row { line: reader.line, names, cells: reader.row })
    }
  } catch e {
    fail BadSheet { file, problem: "{e}" }
  }
}

// Passes on every row, whatever is wrong with it, and skips any that's refused. A bad header leaves
// no rows.
fn for_each_loose_row(text: Str, columns: Columns, read_row: fn(Row) fails BadRow) {
  var reader = loose_csv.Reader(text), names = List<Text>()
  while reader.next() {
    invariant names.size == 0 or every column in columns.needed { names.has(column) }

    if is_cleared(reader.cells) { continue }
    if not names.is_empty() {
      row = Row {
        line: reader.line,
        names,
        cells: reader.cells,
        is_garbled: reader.is_garbled,
        is_cut_off: reader.is_cut_off,
      }

      read_row(row) catch _ {}
    } else if not reader.is_garbled {
      names = reader.cells.map(column_name)
      if header_problem(names, columns) is not none { return }
    }
  }
}

fn refuse(row: Row, problem: Str) -> never { fail BadRow { line: row.line, problem } }

fn Row.position_of(self, column: Str) -> Int {
  @names.find_where(name => name == column) else panic("the header was checked")
}

// The row has to be well formed.
fn cell(row: Row, column: Str) -> Str { row.cells[row.position_of(column)].trim() }

// A missing cell is blank, but if the row is cut off it's unknown, and this returns none.
fn loose_cell(row: Row, at: Int) -> Str? {
  from row

  if row.cells.get(at) is some(text) { return unicode.trim(text) }
  if row.is_cut_off { none } else { "" }
}

fn name_in(row: Row, column: Str) -> Name {
  name_of(cell(row, column)) else refuse(row, "{column} is blank")
}

fn is_yes_in(row: Row, column: Str) -> Bool {
  match cell(row, column).lower_ascii() {
    "yes" => true
    "no" | "" => false
    else => refuse(row, "{column} must be yes, no or blank")
  }
}

// ## Shades

const shade_columns = Columns { needed: ["shade", "approved_with"], optional: ["hold"] }

fn add_shade_row(edit approvals: Approvals, row: Row) {
  if held_shade_in(row) is some(shade) {
    approvals.hold(shade)
  } else {
    approvals.approve(name_in(row, "shade"), name_in(row, "approved_with"))
  }
}

// Returns none if the row isn't marked as a hold.
fn held_shade_in(row: Row) -> Name? {
  if not row.names.has("hold") or not is_yes_in(row, "hold") { return none }
  if name_of(cell(row, "approved_with")) is not none {
    refuse(row, "a hold must leave approved_with blank")
  }

  name_in(row, "shade")
}

// Finds a hold even in a row with a mistake, since a slip mustn't keep a failed batch on the line.
fn shade_marked_for_hold(row: Row) -> Name? {
  hold_at = row.names.find_where(name => name == "hold") else row.names.size
  is_marked = match (try loose_cell(row, hold_at)).lower_ascii() {
    "yes" => true
    "no" | "" => false
    else => loose_cell(row, row.position_of("approved_with")) == ""
  }

  // A name that's cut short may be another shade's.
  shade_at = row.position_of("shade")
  if not is_marked or (row.is_cut_off and shade_at == row.cells.size - 1) { return none }
  name_of(try loose_cell(row, shade_at))
}

// ## Bundles

const bundle_columns = Columns {
  needed: [
    "bundle", "style", "size", "panel", "side", "first_layer", "last_layer", "shade", "pieces",
    "spare",
  ],
}

fn bundle_in(row: Row) -> Bundle {
  is_spare = is_yes_in(row, "spare")
  layers = layers_in(row)
  if layers is none and not is_spare { refuse(row, "only a spare may have no layer numbers") }

  Bundle {
    number: parse_number(cell(row, "bundle")) else refuse(row, "bundle must be up to 18 digits"),
    style: name_in(row, "style"),
    size: name_in(row, "size"),
    panel: name_in(row, "panel"),
    side: side_in(row),
    layers,
    shade: name_in(row, "shade"),
    pieces: count_in(row, "pieces"),
    is_spare,
  }
}

fn count_in(row: Row, column: Str) -> Size {
  number = cell(row, column).parse_digits(10) else refuse(row, "{column} must be a whole number")
  Size.of(number) else refuse(row, "{column} is too large")
}

fn side_in(row: Row) -> Side? {
  match cell(row, "side").lower_ascii() {
    "" => none
    "left" | "l" => :left
    "right" | "r" => :right
    else => refuse(row, "side must be left, right or blank")
  }
}

fn layers_in(row: Row) -> Layers? {
  if cell(row, "first_layer").is_empty() and cell(row, "last_layer").is_empty() { return none }
  first = count_in(row, "first_layer")
  last = count_in(row, "last_layer")
  if not (1 <= first <= last) { refuse(row, "layers must run upward from 1 or more") }
  Layers { first, last }
}
