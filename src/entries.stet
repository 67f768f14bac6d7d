// What a row of either file says. A row with a mistake is refused, with the reason.
import unicode
import ./bundles { Bundle, Layers, Name, Side, name_of, parse_number }
import ./rows { Columns, Row, cell, refuse }

// ## Shades

pub const shade_columns = Columns { needed: ["shade", "approved_with"], optional: ["hold"] }

pub type ShadeEntry = approval(Name, Name) | hold(Hold)

// The line, and the name as it was typed, are for the log.
pub data Hold { line: Int, typed: Text, shade: Name }

// Both readers ask this, so it allows for slips, which mustn't keep a failed batch on the line.
// That includes a no-break space beside `yes`, which `cell` doesn't trim, so that it's still
// refused as a mistake. `approved_with` is none if the row is cut off before it.
pub fn is_marked_as_hold(mark: Str, approved_with: Str?) -> Bool {
  if yes_or_no(unicode.trim(mark)) is some(is_yes) { return is_yes }
  approved_with is some(text) and unicode.trim(text).is_empty()
}

pub fn shade_entry_in(row: Row) -> ShadeEntry {
  mark = if row.names.has("hold") { cell(row, "hold") } else { "" }
  if yes_or_no(mark) is none { refuse(row, "hold must be yes, no or blank") }

  approved_with = cell(row, "approved_with")
  if not is_marked_as_hold(mark, approved_with) {
    return :approval(name_in(row, "shade"), name_in(row, "approved_with"))
  }

  if name_of(approved_with) is not none { refuse(row, "a hold must leave approved_with blank") }

  :hold(Hold { line: row.line, typed: cell(row, "shade"), shade: name_in(row, "shade") })
}

// ## Bundles

pub const bundle_columns = Columns {
  needed: [
    "bundle", "style", "size", "panel", "side", "first_layer", "last_layer", "shade", "pieces",
    "spare",
  ],
}

pub fn bundle_in(row: Row) -> Bundle {
  is_spare = yes_or_no(cell(row, "spare")) else refuse(row, "spare must be yes, no or blank")
  layers = layers_in(row)
  if layers is none and not is_spare { refuse(row, "only a spare may have no layer numbers") }

  Bundle {
    number: parse_number(cell(row, "bundle")) else refuse(row, "bundle must be up to 18 digits"),
    style: name_in(row, "style"),
    size: name_in(row, "size"),
    panel: name_in(row, "panel"),
    side: side_in(row),
    layers,
    shade: name_in(row, "shade"),
    pieces: count_in(row, "pieces"),
    is_spare,
  }
}

fn count_in(row: Row, column: Str) -> Size {
  number = cell(row, column).parse_digits(10) else refuse(row, "{column} must be a whole number")
  Size.of(number) else refuse(row, "{column} is too large")
}

fn side_in(row: Row) -> Side? {
  match cell(row, "side").lower_ascii() {
    "" => none
    "left" | "l" => :left
    "right" | "r" => :right
    else => refuse(row, "side must be left, right or blank")
  }
}

fn layers_in(row: Row) -> Layers? {
  if cell(row, "first_layer").is_empty() and cell(row, "last_layer").is_empty() { return none }
  first = count_in(row, "first_layer")
  last = count_in(row, "last_layer")
  if not (1 <= first <= last) { refuse(row, "layers must run upward from 1 or more") }
  Layers { first, last }
}

// ## Cells that both files have

fn name_in(row: Row, column: Str) -> Name {
  name_of(cell(row, column)) else refuse(row, "{column} is blank")
}

fn yes_or_no(text: Str) -> Bool? {
  match text.lower_ascii() {
    "yes" => true
    "no" | "" => false
    else => none
  }
}
