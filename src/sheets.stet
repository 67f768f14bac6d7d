// Reads the cutting records from the CSV files that the cutting room exports. One bad row refuses
// them all, since a verdict from part of the records could be wrong. salvage.stet then reads the
// other rows, only to see what has been withdrawn.
import csv
import ./entries { Hold, bundle_columns, bundle_in, shade_columns, shade_entry_in }
import ./records { Records }
import ./rows { BadRow, Columns, Row, column_name, header_problem, is_cleared, refuse }
import ./shades { ShadeRules }

pub const bundles_file = "bundles.csv"
pub const shades_file = "shades.csv"

pub data BadSheet { file: Text, problem: Text }

pub BadSheet is Shown {
  fn text(self) -> Text { "{@file}: {@problem}" }
}

// `holds` has the rows that put a shade on hold, in the file's order.
pub data Parsed { records: Records, holds: List<Hold> }

pub fn parse(bundles_csv: Str, shades_csv: Str) -> Parsed fails BadSheet {
  claim never panics

  var shade_rules = ShadeRules.new(), holds = List<Hold>()
  for_each_row(shades_file, shades_csv, shade_columns, row => match shade_entry_in(row) {
    :approval(a, b) => shade_rules.approve(a, b)
    :hold(hold) => {
      shade_rules.hold(hold.shade)
      holds.push(hold)
    }
  })

  var records = Records.new(shade_rules)
  for_each_row(bundles_file, bundles_csv, bundle_columns, row => {
    bundle = bundle_in(row)
    if not records.add(bundle) { refuse(row, "bundle {bundle.number} is listed twice") }
  })

  Parsed { records, holds }
}

fn for_each_row(file: Str, text: Str, columns: Columns, read_row: fn(Row) fails BadRow) {
  // A copy that stopped short could turn shade A12 into A1, and so approve the wrong pair.
  if not text.ends_with("\n") {
    fail BadSheet { file, problem: "it doesn't end with a line break, so it may be cut off" }
  }

  {
    // `named_reader` would refuse two extra columns of the same name.
    var reader = csv.reader(text, ',')
    names: List<Text> = if next_row(edit reader) { reader.row.map(column_name) } else { [] }
    if header_problem(names, columns) is some(problem) {
      fail BadRow { line: reader.line, problem }
    }

    while next_row(edit reader) {
      if reader.row.size != names.size {
        fail csv.ParseError { line: reader.line, kind: :wrong_cell_count }
      }

      read_row(Row { line: reader.line, names, cells: reader.row })
    }
  } catch e {
    fail BadSheet { file, problem: "{e}" }
  }
}

fn next_row(edit reader: csv.Reader) -> Bool {
  while reader.next() {
    if not is_cleared(reader.row) { return true }
  }

  false
}
