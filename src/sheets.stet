// Reads the cutting records from the CSV files that the cutting room exports. One bad row refuses
// them all, since a verdict from part of the records could be wrong.
import csv
import ./bundles { Bundle, Layers, Name, Side, name_of, parse_number }
import ./records { Records }
import ./shades { Approvals }

pub const bundles_file = "bundles.csv"
pub const shades_file = "shades.csv"

pub data BadSheet { file: Text, problem: Text }

pub BadSheet is Shown {
  fn text(self) -> Text { "{@file}: {@problem}" }
}

data BadRow { line: Int, problem: Text }

BadRow is Shown {
  fn text(self) -> Text { "line {@line}: {@problem}" }
}

pub fn parse(bundles_csv: Str, shades_csv: Str) -> Records fails BadSheet {
  var approvals = Approvals.new()
  for_each_row(shades_file, shades_csv, ["shade", "approved_with"], row => {
    approvals.approve(name_in(row, "shade"), name_in(row, "approved_with"))
  })

  var records = Records.new(approvals)
  for_each_row(bundles_file, bundles_csv, bundle_columns, row => {
    bundle = bundle_in(row)
    if not records.add(bundle) { refuse(row, "bundle {bundle.number} is listed twice") }
  })

  records
}

// ## Rows and cells

fn for_each_row(file: Str, text: Str, columns: [Str], read_row: fn(csv.Reader) fails BadRow) {
  // A copy that stopped short could turn shade A12 into A1, and so approve the wrong pair.
  if not text.ends_with("\n") {
    fail BadSheet { file, problem: "it doesn't end with a line break, so it may be cut off" }
  }

  {
    var row = csv.named_reader(text, ',')
    row.rename_columns(name => name.trim().lower_ascii())
    for column in columns {
      if not row.names.has(column) { refuse(row, "there's no column named {column}") }
    }

    while row.next() { read_row(row) }
  } catch e {
    fail BadSheet { file, problem: "{e}" }
  }
}

fn refuse(row: csv.Reader, problem: Str) -> never { fail BadRow { line: row.line, problem } }

fn cell(row: csv.Reader, column: Str) -> Str {
  (row.get(column) else panic("for_each_row checked the columns")).trim()
}

fn name_in(row: csv.Reader, column: Str) -> Name {
  name_of(cell(row, column)) else refuse(row, "{column} is blank")
}

// ## Bundles

const bundle_columns: [Str] = [
  "bundle", "style", "size", "panel", "side", "first_layer", "last_layer", "shade", "pieces",
  "spare",
]

fn bundle_in(row: csv.Reader) -> Bundle {
  is_spare = is_spare_in(row)
  layers = layers_in(row)
  if layers is none and not is_spare { refuse(row, "only a spare may have no layer numbers") }

  Bundle {
    number: parse_number(cell(row, "bundle")) else refuse(row, "bundle must be up to 18 digits"),
    style: name_in(row, "style"),
    size: name_in(row, "size"),
    panel: name_in(row, "panel"),
    side: side_in(row),
    layers,
    shade: name_in(row, "shade"),
    pieces: count_in(row, "pieces"),
    is_spare,
  }
}

fn count_in(row: csv.Reader, column: Str) -> Size {
  number = cell(row, column).parse_digits(10) else refuse(row, "{column} must be a whole number")
  Size.of(number) else refuse(row, "{column} is too large")
}

fn side_in(row: csv.Reader) -> Side? {
  match cell(row, "side").lower_ascii() {
    "" => none
    "left" | "l" => :left
    "right" | "r" => :right
    else => refuse(row, "side must be left, right or blank")
  }
}

fn layers_in(row: csv.Reader) -> Layers? {
  if cell(row, "first_layer").is_empty() and cell(row, "last_layer").is_empty() { return none }
  first = count_in(row, "first_layer")
  last = count_in(row, "last_layer")
  if not (1 <= first <= last) { refuse(row, "layers must run upward from 1 or more") }
  Layers { first, last }
}

fn is_spare_in(row: csv.Reader) -> Bool {
  match cell(row, "spare").lower_ascii() {
    "yes" => true
    "no" | "" => false
    else => refuse(row, "spare must be yes, no or blank")
  }
}
