// Reads what it can of files that sheets.stet refused. A row with a mistake is skipped, except that
// it may still put a shade on hold.
import ./bundles { Name, name_of }
import ./entries { bundle_columns, bundle_in, is_marked_as_hold, shade_columns, shade_entry_in }
import ./loose_csv
import ./rows { BadRow, Columns, Row, column_name, header_problem, is_cleared, position_of }
import ./shades { ShadeRules }
import ./withdrawals { Listing }

pub data Source { text: Text, is_being_written: Bool = false }

pub fn listing_in(bundles_csv: Source, shades_csv: Source) -> Listing {
  // Nothing in the text, such as how it ends, can excuse a missing row.
  claim result.may_get_more_bundles == bundles_csv.is_being_written
  claim never panics

  var listing = Listing {
    shade_rules: ShadeRules.new(),
    may_get_more_bundles: bundles_csv.is_being_written,
  }

  for_each_loose_row(shades_csv, shade_columns, loose => {
    if loose.held_shade() is some(shade) {
      listing.shade_rules.hold(shade)
    } else if loose.well_formed() is some(row) and not loose.is_cut_off {
      // A row that's cut short may name another pair, such as one that has just been withdrawn.
      if shade_entry_in(row) is :approval(a, b) { listing.shade_rules.approve(a, b) }
    }
  })

  for_each_loose_row(bundles_csv, bundle_columns, loose => {
    row = loose.well_formed() else return
    bundle = bundle_in(row)
    if listing.bundles.get_or_insert(bundle.number, bundle) != bundle {
      listing.disputed.add(bundle.number)
    }
  })

  listing
}

// Passes on every row, whatever is wrong with it, and skips any that's refused. A bad header leaves
// no rows.
fn for_each_loose_row(source: Source, columns: Columns, read_row: fn(LooseRow) fails BadRow) {
  var reader = loose_csv.Reader(source.text, source.is_being_written), names = List<Text>()
  while reader.next() {
    invariant names.size == 0 or every column in columns.needed { names.has(column) }

    if is_cleared(reader.cells) { continue }
    if not names.is_empty() {
      loose = LooseRow {
        line: reader.line,
        names,
        cells: reader.cells,
        is_garbled: reader.is_garbled,
        is_cut_off: reader.is_cut_off,
      }

      read_row(loose) catch _ {}
    } else if not reader.is_garbled {
      names = reader.cells.map(column_name)
      if header_problem(names, columns) is not none { return }
    }
  }
}

// It may have any number of cells, and be garbled or cut off, which `loose_csv.Reader` explains.
data LooseRow { line: Int, names: [Text], cells: [Text], is_garbled: Bool, is_cut_off: Bool }

fn LooseRow.well_formed(self) -> Row? {
  if @is_garbled or @cells.size != @names.size { return none }
  Row { line: @line, names: @names, cells: @cells }
}

// A missing cell is blank, but if the row is cut off it's unknown, and this returns none.
fn LooseRow.cell(self, at: Int) -> Str? {
  if @cells.get(at) is some(text) { return text }
  if @is_cut_off { none } else { "" }
}

fn LooseRow.held_shade(self) -> Name? {
  // Without a `hold` column, the cell just past the header's last stands for it.
  mark = try @cell(@names.find_where(name => name == "hold") else @names.size)
  if not is_marked_as_hold(mark, @cell(position_of(@names, "approved_with"))) { return none }

  // A name that's cut short may be another shade's.
  shade_at = position_of(@names, "shade")
  if @is_cut_off and shade_at == @cells.size - 1 { return none }
  name_of(try @cell(shade_at))
}
