// Tests of the strict reader, and of what it has to agree on with the salvage.
import random
import ./bundles { Bundle, Layers, Number, Side }
import ./samples { bundles_header, holds_header, salvaged, shades_header }

fn problem_with(bundles_csv: Str, shades_csv: Str = shades_header) -> Text {
  _ = parse(bundles_csv, shades_csv) catch e { return "{e}" }
  "none"
}

test "a spreadsheet's export is read, whatever its column order, case and extra columns" {
  records = parse(
    "\u{feff}Spare,Note,Bundle,Style,Size,Panel,Side,First_Layer,Last_Layer,Shade, Pieces\r\n"
      + ",\"cut 7, table 2\",0012,TEE,M,Tay Áo, L ,21,40,A1,19\r\n"
      + "YES,,13,TEE,M,back,,,,A2,0\r\n",
    shades_header,
  ).records
  expect records.bundles.values() == [
    Bundle {
      number: 12,
      style: "tee",
      size: "m",
      panel: "tay áo",
      side: :left,
      layers: Layers { first: 21, last: 40 },
      shade: "a1",
      pieces: 19,
      is_spare: false,
    },
    Bundle {
      number: 13,
      style: "tee",
      size: "m",
      panel: "back",
      side: none,
      layers: none,
      shade: "a2",
      pieces: 0,
      is_spare: true,
    },
  ]
}

test "a bad row is refused, with its line and what's wrong" {
  (row, problem) = each(
    ("1,tee,m,front,,1,20,a,20,", "bundle 1 is listed twice"),
    ("01,tee,m,front,,1,20,a,20,", "bundle 1 is listed twice"),
    ("B2,tee,m,front,,1,20,a,20,", "bundle must be up to 18 digits"),
    ("2, ,m,front,,1,20,a,20,", "style is blank"),
    ("2,tee,m,front,,1,20,,20,", "shade is blank"),
    ("2,tee,m,front,up,1,20,a,20,", "side must be left, right or blank"),
    ("2,tee,m,front,,,,a,20,no", "only a spare may have no layer numbers"),
    ("2,tee,m,front,,1,,a,20,yes", "last_layer must be a whole number"),
    ("2,tee,m,front,,20,1,a,20,", "layers must run upward from 1 or more"),
    ("2,tee,m,front,,0,20,a,20,", "layers must run upward from 1 or more"),
    ("2,tee,m,front,,1,72057594037927937,a,20,", "last_layer is too large"),
    ("2,tee,m,front,,1,20,a,-1,", "pieces must be a whole number"),
    ("2,tee,m,front,,1,20,a,999999999999999999,", "pieces is too large"),
    ("2,tee,m,front,,1,20,a,20,maybe", "spare must be yes, no or blank"),
  )
  expect problem_with("{bundles_header}1,tee,m,back,,1,20,a,20,\n{row}\n")
    == "bundles.csv: line 3: {problem}"
}

test "a missing column is refused, even if there are no rows" {
  expect problem_with(bundles_header) == "none"
  expect problem_with(bundles_header.replace("side,", ""))
    == "bundles.csv: line 1: there's no column named side"
  expect problem_with("\n") == "bundles.csv: line 1: there's no column named bundle"
}

test "a row with too few cells or too many is refused" {
  expect problem_with(bundles_header + each("1,tee,m,back,,1,2\n", "1,tee,m,back,,1,20,a,20,,\n"))
    == "bundles.csv: a row has a different number of cells than the header, on line 2"
}

test "an approval needs both of its shades" {
  expect problem_with(bundles_header, "{shades_header}a,b\nc,\n")
    == "shades.csv: line 3: approved_with is blank"
  expect problem_with(bundles_header, "a,b\n")
    == "shades.csv: line 1: there's no column named shade"
}

test "a file that was cut off inside a row is refused, even if the row looks whole" {
  expect problem_with(bundles_header, each("{shades_header}a,b1", "{shades_header},", ""))
    == "shades.csv: it doesn't end with a line break, so it may be cut off"
}

test "a header that names a column twice is refused" {
  expect problem_with(bundles_header, "shade,approved_with, Shade\n")
    == "shades.csv: line 1: two columns are named shade"
}

test "extra columns are ignored even if two have the same name" {
  expect problem_with(bundles_header, "shade,note,approved_with,Note\na,dark,b,light\n") == "none"
}

// ## Any records, however they're typed

// A cell, and the name that it stands for.
pub table Spelling | typed: Str                  | meant: Str {
  plain            | "a1"                        | "a1"
  capitals         | " A1 "                      | "a1"
  composed         | "ĐỎ"                        | "đỏ"
  decomposed       | "đo\u{309}"                 | "đỏ"
  tone_first       | "HỎA 1"                     | "hỏa 1"
  tone_second      | "hoả\u{a0}1"                | "hỏa 1"
  unaccented       | "Đo"                        | "đo"
  quoted           | "\"Lô 7, \"\"B\"\"\""       | "lô 7, \"b\""
  longer           | "a12"                       | "a12"
  long             | "navy-2027-01-batch-000121" | "navy-2027-01-batch-000121"
  long_too         | "NAVY-2027-01-BATCH-000122" | "navy-2027-01-batch-000122"
}

table SideCell | typed: Str | meant: Side? {
  blank        | ""         | none
  left         | "Left"     | :left
  right        | "RIGHT"    | :right
  left_letter  | "l"        | :left
  right_letter | "R"        | :right
}

data Entry {
  number: Number,
  style: Spelling,
  size: Spelling,
  panel: Spelling,
  side: SideCell,
  layers: Layers?,
  shade: Spelling,
  pieces: Size,
  is_spare: Bool,
}

fn Entry.bundle(self) -> Bundle {
  Bundle {
    number: @number,
    style: @style.meant,
    size: @size.meant,
    panel: @panel.meant,
    side: @side.meant,
    layers: @layers,
    shade: @shade.meant,
    pieces: @pieces,
    is_spare: @is_spare or @layers is none,
  }
}

fn Entry.cells(self) -> List<Text> {
  first = @layers.map(layers => "{layers.first}") else ""
  last = @layers.map(layers => "{layers.last}") else ""
  spare = if @bundle().is_spare { "Yes" } else { "no" }
  [
    "{@number}",
    @style.typed,
    @size.typed,
    @panel.typed,
    @side.typed,
    first,
    last,
    @shade.typed,
    "{@pieces}",
    spare,
  ]
}

test "every row is read as it was written, in any order of columns" (
  entries: List<Entry>,
  seed: u64,
) {
  var order = List.filled_by(10, at => at), rng = random.new(seed)
  rng.shuffle(edit order)
  var rows: List<List<Text>> = [bundles_header.trim().split(',').map(heading => "{heading}")]
  var expected = Map<Number, Bundle>()
  for entry in entries {
    if expected.has(entry.number) { continue }
    expected[entry.number] = entry.bundle()
    rows.push(entry.cells())
  }

  bundles_csv = rows.map(cells => "{order.map(at => cells[at]).join(",")}\n").join("")
  expect parse(bundles_csv, shades_header).records.bundles == expected
  expect salvaged(bundles_csv, shades_header).bundles == expected
}

test "a pair of shades is approved exactly when a row lists it" (
  pairs: List<(Spelling, Spelling)>,
) {
  shades_csv = shades_header + pairs.map(((a, b)) => "{a.typed},{b.typed}\n").join("")
  listed = pairs.map(((a, b)) => (a.meant, b.meant))
  shade_rules = parse(bundles_header, shades_csv).records.shade_rules
  expect salvaged(bundles_header, shades_csv).shade_rules == shade_rules
  for a in Spelling.all {
    for b in Spelling.all {
      expect shade_rules.allows(a.meant, b.meant)
        == (a.meant == b.meant or listed.has((a.meant, b.meant)) or listed.has((b.meant, a.meant)))
    }
  }
}

table Heading | typed: Str {
  shade       | "shade"
  shade_too   | " Shade"
  partner     | "approved_with"
  note        | "note"
  note_too    | "NOTE"
  blank       | ""
}

test "both readers accept a header exactly when it has each column that's needed once" (
  extras: [Heading?; 3],
  seed: u64,
) {
  var headings: List<Heading> = [:shade, :partner], rng = random.new(seed)
  headings.extend(extras.filter_map(extra => extra))
  rng.shuffle(edit headings)
  cells = headings.map(heading => match heading {
    :shade => "a"
    :partner => "b"
    else => "c"
  })

  shades_csv = "{headings.map(heading => heading.typed).join(",")}\n{cells.join(",")}\n"

  is_clear = extras.all(extra => extra is none | :note | :note_too | :blank)
  expect (problem_with(bundles_header, shades_csv) == "none") == is_clear
  expect salvaged(bundles_header, shades_csv).shade_rules.allows("a", "b") == is_clear
  if is_clear {
    expect parse(bundles_header, shades_csv).records.shade_rules.allows("a", "b")
  }
}

// ## Cleared rows

table EmptyCell | typed: Str {
  nothing       | ""
  spaces        | "  "
  other_spaces  | "\t\u{a0}"
  quoted        | "\"\""
  quoted_spaces | "\" \""
}

type ClearedRow = List<EmptyCell> where it.size <= 12

// What stands between a file's header and its last row.
table Middle | bundle_row: Str              | shade_row: Str {
  good       | "2,tee,m,hood,,1,20,a,20,"   | "a,c"
  bad_cell   | "2,,,,,,,,,"                 | "a,"
  too_short  | "oops"                       | "oops"
  open_quote | "2,\"tee,m,hood,,1,20,a,20," | "a,\"c"
}

// Puts a filler before each line, and the last one at the end.
fn padded(lines: [Str], fillers: [Text], is_from_excel: Bool) -> Text {
  var text = "{fillers[0]}\n"
  for at, line in lines { text += "{line}\n{fillers[at + 1]}\n" }
  if is_from_excel { "\u{feff}{text.replace("\n", "\r\n")}" } else { text }
}

test "both readers skip a row of empty cells as they do a blank line, wherever it stands" (
  rows: [ClearedRow; 4],
  in_bundles: Middle,
  in_shades: Middle,
  is_from_excel: Bool,
) {
  bundle_lines = [bundles_header.trim(), in_bundles.bundle_row, "1,tee,m,back,,1,20,a,20,"]
  shade_lines = [shades_header.trim(), in_shades.shade_row, "a,b"]
  cleared = rows.map(row => row.map(it => it.typed).join(","))
  blank: List<Text> = ["", "", "", ""]
  bundles_csv = padded(bundle_lines, cleared, is_from_excel)
  shades_csv = padded(shade_lines, cleared, is_from_excel)
  plain_bundles = padded(bundle_lines, blank, false)
  plain_shades = padded(shade_lines, blank, false)

  listing = salvaged(bundles_csv, shades_csv)
  expect listing == salvaged(plain_bundles, plain_shades)
  expect listing.bundles.has(1) and listing.shade_rules.allows("a", "b")

  (file, first_mistake) = if in_shades is :good {
    (bundles_file, in_bundles)
  } else {
    (shades_file, in_shades)
  }

  if first_mistake is :good {
    expect parse(bundles_csv, shades_csv).records == parse(plain_bundles, plain_shades).records
  } else if first_mistake is :open_quote
      and rows[2..].find_where(row => row.has(:quoted_spaces)) is some(at) {
    // An open quote runs on to the next one, wherever that is, and the mistake shows there.
    expect problem_with(bundles_csv, shades_csv)
      .starts_with("{file}: there's text after a cell's closing quote, on line {5 + 2 * at} ")
  } else {
    expect problem_with(bundles_csv, shades_csv) == problem_with(plain_bundles, plain_shades)
  }
}

test "a row with anything in any cell is read, even if that's in an extra column" {
  at = each(0..11)
  row = List.filled_by(11, column => if column == at { "7" } else { "" }).join(",")
  expect problem_with("{bundles_header.trim()},note\n{row}\n").starts_with("bundles.csv: line 2: ")
  expect problem_with("{row}\n{bundles_header}")
    == "bundles.csv: line 1: there's no column named bundle"
}

// ## Holds

test "a row that's neither a hold nor an approval is refused, and approves nothing" {
  (row, problem, is_held) = each(
    ("a,b,yes", "a hold must leave approved_with blank", true),
    ("a,a,yes", "a hold must leave approved_with blank", true),
    ("a,,no", "approved_with is blank", false),
    ("a,,", "approved_with is blank", false),
    ("a,,soon", "hold must be yes, no or blank", true),
    ("a,b,y", "hold must be yes, no or blank", false),
    ("a,,yes\u{a0}", "hold must be yes, no or blank", true),
    ("a,b,no\u{a0}", "hold must be yes, no or blank", false),
    (",,yes", "shade is blank", false),
    (",,no", "shade is blank", false),
  )
  expect problem_with(bundles_header, "{holds_header}{row}\n") == "shades.csv: line 2: {problem}"

  var expected = ShadeRules.new()
  if is_held { expected.hold("a") }
  expect salvaged(bundles_header, "{holds_header}{row}\n").shade_rules == expected
}

test "a hold needs its column, just once, and then every row needs its cell" {
  expect problem_with(bundles_header, each("{shades_header}a,,yes\n", "{holds_header}a,b\n"))
    == "shades.csv: a row has a different number of cells than the header, on line 2"
  expect problem_with(bundles_header, "shade,approved_with,hold, Hold\n")
    == "shades.csv: line 1: two columns are named hold"
  expect problem_with("{bundles_header.trim()},hold,hold\n1,tee,m,back,,1,20,a,20,,yes,soon\n")
    == "none"
}

// With no partner, it's a hold.
pub data ShadeRow { shade: Spelling, partner: Spelling?, is_typed_plainly: Bool }

fn ShadeRow.cells(self) -> List<Text> {
  if @partner is some(partner) {
    [@shade.typed, partner.typed, if @is_typed_plainly { "" } else { " No" }]
  } else if @is_typed_plainly {
    [@shade.typed, "", "yes"]
  } else {
    [@shade.typed, " \u{a0}", "YES "]
  }
}

pub fn shades_csv_of(entries: [ShadeRow], order: [Int]) -> Text {
  headings: List<Text> = ["shade", "approved_with", "Hold"]
  rows = [headings] + entries.map(entry => entry.cells())
  rows.map(cells => "{order.map(at => cells[at]).join(",")}\n").join("")
}

test "a shade is on hold exactly when a row says so, and keeps its approvals" (
  entries: List<ShadeRow>,
  seed: u64,
) {
  var order = [0, 1, 2], rng = random.new(seed)
  rng.shuffle(edit order)
  shades_csv = shades_csv_of(entries, order)
  shade_rules = parse(bundles_header, shades_csv).records.shade_rules
  expect salvaged(bundles_header, shades_csv).shade_rules == shade_rules

  pairs = entries.filter_map(entry => "{entry.shade.typed},{(try entry.partner).typed}\n")
  without_holds = parse(bundles_header, shades_header + pairs.join("")).records.shade_rules
  for a in Spelling.all {
    expect shade_rules.is_on_hold(a.meant)
      == entries.any(entry => entry.partner is none and entry.shade.meant == a.meant)
    for b in Spelling.all {
      expect shade_rules.allows(a.meant, b.meant) == without_holds.allows(a.meant, b.meant)
    }
  }
}
