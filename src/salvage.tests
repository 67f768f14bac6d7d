import random
import ./samples { bundles_header, holds_header, salvaged, shades_header }
import ./sheets { ShadeRow, Spelling, parse, shades_csv_of }

test "salvaging a good file finds all that's in it" {
  bundles_csv = "\u{feff}{bundles_header.upper_ascii().trim()},Note\r\n"
    + "1,tee,m,Tay Áo,L,1,20,a,20,,\"cut 7,\r\ntable 2\"\r\n\r\n"
    + "2,tee,m,back,,,,b,3,yes,\r\n"
  shades_csv = "\u{feff}Approved_With,Shade\r\na,b\r\n"
  records = parse(bundles_csv, shades_csv).records
  expect records.bundles.size == 2
  expect salvaged(bundles_csv, shades_csv)
    == Listing { shade_rules: records.shade_rules, bundles: records.bundles }
}

test "a bad row costs only itself when a file is salvaged" {
  bad = each(
    "2,tee,m,back,,1,20,a,many,",
    "2,tee",
    "2,tee,m,back,,1,20,a,20,,",
    "2,\"tee",
    "2,t\"ee",
    "c,",
  )
  listing = salvaged(
    "{bundles_header}1,tee,m,back,,1,20,a,20,\n{bad}\n3,\"tee\",m,back,,1,20,a,20,\n",
    "{shades_header}a,b\n{bad}\nb,c\n",
  )
  expect listing.bundles.keys() == [1, 3]
  expect listing.shade_rules.allows("a", "b") and listing.shade_rules.allows("b", "c")
}

test "a quote that's left open costs only its own row, even with megabytes after it" {
  note = "n".repeat(1_000)
  rows = List.filled_by(2_000, at => "{at + 2},tee,m,back,,1,20,a,20,,{note}\n").join("")
  listing =
    salvaged("{bundles_header.trim()},note\n1,\"tee,m,back,,1,20,a,20,,\n{rows}", shades_header)
  expect listing.bundles.size == 2_000 and not listing.bundles.has(1)
}

test "in either file, a row of any length is salvaged, whatever mistake comes before it" {
  mistake = each("oops", "2,\"tee", "2,t\"ee", "\"2\"x", "2\r,tee")
  note = "n".repeat(each(1, 3_000_000))
  listing = salvaged(
    "{bundles_header.trim()},note\n{mistake}\n1,tee,m,back,,1,20,a,20,,{note}\n",
    "shade,approved_with,note\n{mistake}\na,b,{note}\n",
  )
  expect listing.bundles.keys() == [1] and listing.shade_rules.allows("a", "b")
}

test "a bundle is disputed if its rows differ" {
  rows = "1,tee,m,back,,1,20,a,20,\n2,tee,m,back,,1,20,a,20,\n"
  expect salvaged("{bundles_header}{rows}{rows.replace("2,tee", "2,polo")}", "").disputed.keys()
    == [2]
}

// ## Files that are cut off

test "wherever shades.csv is cut off, just the pairs on its whole lines are salvaged" (
  first: (Spelling, Spelling),
  second: (Spelling, Spelling),
) {
  var whole: Text = shades_header
  for (a, b) in [first, second] {
    row = "{a.typed},{b.typed}\n"
    expected = parse(bundles_header, whole).records.shade_rules
    for size in 0..row.size {
      expect salvaged(bundles_header, concat([whole, row.bytes[..size]]).utf8_lossy()).shade_rules
        == expected
    }

    whole += row
  }
}

test "wherever shades.csv is cut off, no other shade is held, and no hold that's sure is lost" (
  first: Spelling,
  last: Spelling,
) {
  // Each order of columns, and the end of the last row that its hold doesn't need.
  (order, unneeded) = each(
    ([0, 1, 2], "es\n"),
    ([1, 0, 2], "es\n"),
    ([0, 2, 1], ",\n"),
    ([2, 0, 1], "\n"),
    ([1, 2, 0], ""),
    ([2, 1, 0], ""),
  )
  holds = [first, last].map(shade => ShadeRow { shade, partner: none, is_typed_plainly: true })
  whole = shades_csv_of(holds, order)
  sure_from = whole.size - unneeded.size
  for size in shades_csv_of(holds[..1], order).size..=whole.size {
    expected = parse(
      bundles_header,
      shades_csv_of(holds[..if size < sure_from { 1 } else { 2 }], order),
    ).records
    expect salvaged(bundles_header, whole.bytes[..size].utf8_lossy()).shade_rules
      == expected.shade_rules
  }
}

test "wherever a file of approvals is cut off, no shade is held" (
  shade: Spelling,
  partner: Spelling,
) {
  order = each([0, 1, 2], [0, 2, 1], [1, 0, 2], [2, 0, 1], [1, 2, 0], [2, 1, 0])
  plain = shades_csv_of([ShadeRow { shade, partner, is_typed_plainly: false }], order)
  whole = plain.replace(" No", each("no", "\"no\""))
  for size in 0..whole.size {
    expect salvaged(bundles_header, whole.bytes[..size].utf8_lossy()).shade_rules
      == ShadeRules.new()
  }
}

// ## Quoted cells

// What a quoted cell may hold. Some of it would pass for a row if the quotes were overlooked.
table Scrap  | meant: Str {
  word       | "lot 7"
  comma      | ","
  quote      | "\""
  lf         | "\n"
  crlf       | "\r\n"
  cr         | "\r"
  approval   | "\nx,y,,,\n"
  hold       | "\nx,,yes,,\n"
  bundle_row | "\n9,tee,m,back,,1,20,a,20,,,\n"
}

type Scraps = List<Scrap> where it.size <= 4

// It begins with a word, so that it isn't blank, and its first quote can't close a stray one.
fn quoted(scraps: Scraps) -> Text {
  "\"a{scraps.map(scrap => scrap.meant.replace("\"", "\"\"")).join("")}\""
}

// A row's last two cells, which are ignored: a quoted note, and a cell that may spoil the row.
table Notes   | before: Str | after: Str {
  plain       | ""          | ","
  note_last   | ","         | ""
  inch_before | "2\" wide," | ""
  inch_after  | ""          | ",2\" wide"
  open_before | "\"oops,"   | ""
  bare_cr     | ""          | ",a\rb"
  extra_cell  | ""          | ",,"
}

// What's on the line above a row.
table Above  | typed: Str {
  nothing    | ""
  short_row  | "oops\n"
  inch_mark  | "2\" wide\n"
  open_quote | "\"oops\n"
}

data NotedRow { above: Above, name: Scraps, note: Scraps, notes: Notes, is_hold: Bool }

fn NotedRow.is_good(self) -> Bool { @notes is :plain | :note_last }

fn NotedRow.ending(self) -> Text { "{@notes.before}{quoted(@note)}{@notes.after}" }

test "a quoted cell reads the same in a broken file as in a good one, and is never a row" (
  rows: [NotedRow; 3],
) {
  line_break = each("\n", "\r\n")
  has_final_break = each(true, false)
  var bundles_csv = "{bundles_header.trim()},note,other\n"
  var shades_csv = "{holds_header.trim()},note,other\n"
  var good_bundles = copy bundles_csv, good_shades = copy shades_csv
  for at, row in rows {
    ending = if at < 2 or has_final_break { line_break } else { "" }
    bundle_row = "{at},tee,m,{quoted(row.name)},,1,20,a,20,,{row.ending()}"
    is_hold = row.is_hold and row.is_good()
    shade_row = "{quoted(row.name)},{if is_hold { ",yes" } else { "b," }},{row.ending()}"
    bundles_csv += "{row.above.typed}{bundle_row}{ending}"
    shades_csv += "{row.above.typed}{shade_row}{ending}"

    // Only an approval needs its line break.
    if row.is_good() {
      good_bundles += "{bundle_row}\n"
      if is_hold or ending != "" { good_shades += "{shade_row}\n" }
    }
  }

  good = parse(good_bundles, good_shades).records
  expect salvaged(bundles_csv, shades_csv)
    == Listing { shade_rules: good.shade_rules, bundles: good.bundles }
}

test "wherever a file that's being written has got to, it has just the rows that were begun" (
  notes: [Scraps; 2],
) {
  head = "{holds_header.trim()},note,other\n"
  first = "a,,yes,{quoted(notes[0])},\n"
  whole = "{head}{first}b,,yes,,{quoted(notes[1])}\n"
  for size in head.size..=whole.size {
    var expected = ShadeRules.new()
    if size >= head.size + "a,,y".size { expected.hold("a") }
    if size >= head.size + first.size + "b,,y".size { expected.hold("b") }
    so_far = Source { text: whole[..size], is_being_written: true }
    expect listing_in(Source { text: bundles_header }, so_far).shade_rules == expected
  }
}

// ## Holds with a slip in them

type Meaning = yes | no | other  // A blank cell means no.

table HoldCell | typed: Str     | meant: Meaning {
  yes          | "Yes"          | :yes
  spaced_yes   | "\t yes\u{a0}" | :yes
  quoted_yes   | "\"yes\""      | :yes
  blank        | ""             | :no
  spaces       | " \u{a0}"      | :no
  no           | "NO"           | :no
  spaced_no    | "no\u{a0}"     | :no
  y            | "y"            | :other
  n            | "n"            | :other
  inch_mark    | "yes\""        | :other
}

table PartnerCell | typed: Str | is_blank: Bool {
  blank           | ""         | true
  spaces          | "\u{a0}"   | true
  quoted          | "\"\""     | true
  dash            | "-"        | false
  shade           | "b"        | false
}

// What follows a row's last cell.
table Tail    | typed: Str {
  nothing     | ""
  empty_cells | ",,"
  note        | ",yes, by Lan"
  long_note   | ",\"see\nb,,yes\n\""
  inch_mark   | ",a 2\" swatch"
  open_quote  | ",\"see, yes"
  text_after  | ",\"see\" Lan"
}

data Slip { shade: Spelling, partner: PartnerCell, hold: HoldCell, tail: Tail }

fn Slip.is_a_hold(self) -> Bool {
  @hold.meant is :yes or (@partner.is_blank and @hold.meant is :other)
}

test "whatever else is wrong with a row, it holds its shade exactly when it's marked to" (
  slip: Slip,
  note: Spelling,
  has_hold_column: Bool,
  seed: u64,
) {
  var order = [0, 1, 2, 3], rng = random.new(seed)
  rng.shuffle(edit order[..if has_hold_column { 4 } else { 3 }])
  headings = ["shade", "approved_with", "note", "hold"]
  names = order.map(at => headings[at]).filter(name => has_hold_column or name != "hold")
  note_cell = each(note.typed, "2\" wide")
  cells = [slip.shade.typed, slip.partner.typed, note_cell, slip.hold.typed]
  row = order.map(at => cells[at]).join(",") + slip.tail.typed

  shade_rules = salvaged(bundles_header, "{names.join(",")}\n{row}{each("\n", "\r\n")}").shade_rules
  for name in Spelling.all.map(spelling => spelling.meant) + ["b", "-", "yes"] {
    expect shade_rules.is_on_hold(name) == (name == slip.shade.meant and slip.is_a_hold())
  }
}

test "a row's missing cells are blank, unless the file's end or an open quote may hide them" {
  (text, is_held) = each(
    ("shade,hold,approved_with\na,y\n", true),
    ("shade,hold,approved_with\na,yes", true),
    ("shade,hold,approved_with\na,n", false),
    ("shade,hold,approved_with\na,\"no,b\n", false),
    ("shade,approved_with,hold\na,\n", false),
    ("shade,approved_with,hold\na,,y", true),
    ("shade,approved_with,hold\na,,\"yes\n", true),
    ("shade,note,approved_with,hold\na,\"was,,yes\n", false),
    ("hold,shade,approved_with\nyes,a", false),
    ("hold,approved_with,shade\ny,,a", false),
    ("hold,approved_with,shade\ny,,a,", true),
  )
  expect salvaged(bundles_header, text).shade_rules.is_on_hold("a") == is_held
}
