// Compares the replies with a slow, plain model of the rules in NOTES.md, on small factories.
// The model shares no code with the server, and it only sees CSV going in and text coming out.
import random
import ./protocol
import ./sheets

data Row {
  number: Int,
  style: Text,
  size: Text,
  panel: Text,
  side: Text,
  layers: Text,
  shade: Text,
  pieces: Int,
  is_spare: Bool,
}

data Factory { rows: List<Row>, approved: List<(Text, Text)> }

// ## The model

fn Factory.is_true(self, reason: Str, a: Row, b: Row) -> Bool {
  match reason {
    "style" => a.style != b.style
    "size" => a.size != b.size
    "same_piece" => a.panel == b.panel and (a.side == b.side or a.side == "" or b.side == "")
    "layers" => a.layers != "," and b.layers != "," and a.layers != b.layers
    "shade" => a.shade != b.shade
      and not @approved.has((a.shade, b.shade))
      and not @approved.has((b.shade, a.shade))
    else => panic("no such reason")
  }
}

fn is_unpaired(row: Row, scan: [Row]) -> Bool {
  sides = scan.filter(other => other.panel == row.panel).map(other => other.side)
  row.side != "" and not (sides.has("left") and sides.has("right"))
}

fn Factory.passes(self, scan: [Row]) -> Bool {
  for i, a in scan {
    if a.pieces == 0 or is_unpaired(a, scan) { return false }
    for b in scan[..i] {
      for reason in ["style", "size", "same_piece", "layers", "shade"] {
        if @is_true(reason, a, b) { return false }
      }
    }
  }

  true
}

fn fewest_pieces(scan: [Row]) -> Int { scan.map(row => row.pieces).sorted()[0] }

// Tries every spare in the factory. Without `asked`, it has to keep up with the other bundles.
fn Factory.spares_for(self, scan: [Row], replaced: Row, asked: Int? = none) -> Text {
  others = scan.filter(row => row != replaced)
  needed = asked else fewest_pieces(others)
  spares = @rows
    .filter(row => row.is_spare and row != replaced and row.panel == replaced.panel)
    .filter(row => row.pieces >= needed and @passes(others + [row]))
    .sorted_by(row => (row.pieces, row.number))
  if spares.is_empty() { "none" } else { spares.map(row => "{row.number}").join(",") }
}

// ## Small factories

const slots: List<(Text, Text)> = [
  ("front", ""),
  ("back", ""),
  ("sleeve", "left"),
  ("sleeve", "right"),
]

fn usually(edit rng: random.Rng, usual: Str, other: Str) -> Text {
  if rng.below(10) == 0 { other } else { usual }
}

// Each slot has six bundles, which mostly agree so that go-aheads and spares are common.
fn random_factory(edit rng: random.Rng) -> Factory {
  shades: List<Text> = ["a", "b", "c"]
  var rows = List<Row>(), approved = List<(Text, Text)>()
  for number in 0..6 * slots.size {
    (panel, side) = slots[number % slots.size]
    is_spare = rng.below(2) == 0
    rows.push(Row {
      number,
      style: usually(edit rng, "tee", "polo"),
      size: usually(edit rng, "m", "l"),
      panel,
      side: usually(edit rng, side, ["", "left", "right"][rng.below(3)]),
      layers: if is_spare and rng.below(2) == 0 { "," } else { usually(edit rng, "1,3", "2,3") },
      shade: shades[rng.below(3)],
      pieces: [0, 1, 2, 2, 3, 3, 3, 3, 3, 4][rng.below(10)],
      is_spare,
    })
  }

  for a in shades {
    for b in shades {
      if rng.below(2) == 0 { approved.push((a, b)) }
    }
  }

  rng.shuffle(edit rows)
  Factory { rows, approved }
}

fn Factory.random_scan(self, edit rng: random.Rng) -> List<Row> {
  var numbers = List.filled_by(2 + rng.below(3), slot => slot + slots.size * rng.below(6))
  if rng.below(4) == 0 { numbers.push(rng.below(@rows.size)) }
  var scan = @rows.filter(row => numbers.has(row.number))
  rng.shuffle(edit scan)
  scan
}

fn Factory.ask(self, request: Str, scan: [Row]) -> Text {
  var bundles_csv = "bundle,style,size,panel,side,first_layer,last_layer,shade,pieces,spare\n"
  for row in @rows {
    bundles_csv += "{row.number},{row.style},{row.size},{row.panel},{row.side},{row.layers},"
    bundles_csv += "{row.shade},{row.pieces},{if row.is_spare { "yes" } else { "no" }}\n"
  }

  pairs = @approved.map(((a, b)) => "{a},{b}\n").join("")
  records = sheets.parse(bundles_csv, "shade,approved_with\n{pairs}")
  numbers = scan.map(row => "{row.number}").join(" ")
  protocol.reply_to(records, "{request} {numbers}") else panic("a command gets a reply")
}

// ## The comparison

fn field(reply: Str, name: Str) -> Text {
  for word in reply.words() {
    if word.strip_prefix("{name}=") is some(value) { return value }
  }

  panic("there's no {name} in {reply}")
}

fn row_named(scan: [Row], number: Str) -> Row {
  scan.first_where(row => "{row.number}" == number) else panic("{number} wasn't scanned")
}

// Returns what kind of answer it was.
fn compare_one_scan(seed: u64) -> Text {
  var rng = random.new(seed)
  factory = random_factory(edit rng)
  scan = factory.random_scan(edit rng)
  reply = factory.ask("CHECK #t", scan)
  expect factory.ask("CHECK #t", scan.reversed()) == reply

  asked = 1 + rng.below(4)
  offer = factory.ask("SPOILED #t x{asked}", scan)
  if factory.passes(scan) {
    expect reply == "GO #t garments={fewest_pieces(scan)}\n"
    spares = factory.spares_for(scan, scan[0], asked)
    expect offer == "SPARES #t bundle={scan[0].number} spares={spares}\n"
    return if spares == "none" { "go" } else { "go, with spares" }
  }

  expect reply.starts_with("STOP #t ") and offer == reply
  offender = row_named(scan, field(reply, "bundle"))
  reason = field(reply, "reason")
  match reason {
    "empty" => expect offender.pieces == 0
    "unpaired" => expect is_unpaired(offender, scan)
    else => {
      other = row_named(scan, field(reply, "with"))
      expect other != offender and factory.is_true(reason, offender, other)
    }
  }

  spares = field(reply, "spares")
  expect spares == factory.spares_for(scan, offender)

  // If any one swap would get the station sewing again, it's offered one.
  expect (spares == "none") == scan.all(row => factory.spares_for(scan, row) == "none")
  if spares == "none" { reason } else { "{reason}, with spares" }
}

test "the replies agree with the model" (seed: u64) { _ = compare_one_scan(seed) }

test "the model is compared on every kind of answer" {
  kinds = Set.of(List.filled_by(1000, seed => compare_one_scan(u64(seed))))
  for kind in ["go", "style", "size", "same_piece", "layers", "shade", "empty", "unpaired"] {
    expect kinds.has(kind) and kinds.has("{kind}, with spares")
  }
}

test "any bytes after a command get one short line, and no go-ahead without records" (
  is_check: Bool,
  bytes: List<u8>,
) {
  records = sheets.parse(
    "bundle,style,size,panel,side,first_layer,last_layer,shade,pieces,spare\n",
    "shade,approved_with\n",
  )
  start = if is_check { "CHECK #t " } else { "SPOILED #t x1 " }
  reply = protocol.reply_to(records, concat([start, bytes])) else panic("a command gets a reply")
  expect reply.starts_with("ERROR #t ") or reply.starts_with("STOP #t ")
  expect reply.size < 100 and reply.lines().size == 1
}
