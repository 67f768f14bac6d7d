// Compares the replies with a slow, plain model of the rules in NOTES.md, on small factories.
// The model shares no code with the server, and it only sees CSV going in and text coming out.
import random
import ./protocol
import ./sheets

data Row {
  number: Int,
  style: Text,
  size: Text,
  panel: Text,
  side: Text,
  layers: Text,
  shade: Text,
  pieces: Int,
  is_spare: Bool,
}

data Factory { rows: List<Row>, approved: List<(Text, Text)>, held: List<Text> = [] }

// ## The model

// In the order that they're reported.
const clash_reasons: List<Text> = ["style", "size", "same_piece", "layers", "shade"]

fn Factory.is_true(self, reason: Str, a: Row, b: Row) -> Bool {
  match reason {
    "style" => a.style != b.style
    "size" => a.size != b.size
    "same_piece" => a.panel == b.panel and (a.side == b.side or a.side == "" or b.side == "")
    "layers" => a.layers != "," and b.layers != "," and a.layers != b.layers
    "shade" => a.shade != b.shade
      and not @approved.has((a.shade, b.shade))
      and not @approved.has((b.shade, a.shade))
    else => panic("no such reason")
  }
}

fn is_unpaired(row: Row, scan: [Row]) -> Bool {
  sides = scan.filter(other => other.panel == row.panel).map(other => other.side)
  row.side != "" and not (sides.has("left") and sides.has("right"))
}

fn Factory.passes(self, scan: [Row]) -> Bool {
  for i, a in scan {
    if @held.has(a.shade) or a.pieces == 0 or is_unpaired(a, scan) { return false }
    for b in scan[..i] {
      if clash_reasons.any(reason => @is_true(reason, a, b)) { return false }
    }
  }

  true
}

fn fewest_pieces(scan: [Row]) -> Int { scan.map(row => row.pieces).sorted()[0] }

// Tries every spare in the factory. Without `asked`, it has to keep up with the other bundles.
fn Factory.spares_for(self, scan: [Row], replaced: Row, asked: Int? = none) -> Text {
  others = scan.filter(row => row != replaced)
  needed = asked else fewest_pieces(others)
  spares = @rows
    .filter(row => row.is_spare and row != replaced and row.panel == replaced.panel)
    .filter(row => row.pieces >= needed and @passes(others + [row]))
    .sorted_by(row => (row.pieces, row.number))
  if spares.is_empty() { "none" } else { spares.map(row => "{row.number}").join(",") }
}

// The others that a row clashes with, lowest number first.
fn Factory.rivals_of(self, row: Row, scan: [Row]) -> List<Row> {
  scan
    .filter(other => other != row and clash_reasons.any(reason => @is_true(reason, row, other)))
    .sorted_by(other => other.number)
}

fn Factory.reason_for(self, row: Row, scan: [Row]) -> Text? {
  if @held.has(row.shade) { return "on_hold" }
  if @rivals_of(row, scan).first() is some(rival) {
    reasons = clash_reasons.filter(reason => @is_true(reason, row, rival))
    return "{reasons[0]} with={rival.number}"
  }

  if row.pieces == 0 { "empty" } else if is_unpaired(row, scan) { "unpaired" } else { none }
}

fn Factory.row(self, number: Int) -> Row? { @rows.first_where(row => row.number == number) }

// The one reply that CHECK may give, or SPOILED if there's a count.
fn Factory.reply(self, numbers: [Int], asked: Int? = none) -> Text {
  for number in numbers.sorted() {
    if @row(number) is none {
      return "STOP #t bundle={number} reason=unknown spares=none\n"
    }

    if numbers.count(other => other == number) > 1 {
      return "STOP #t bundle={number} reason=scanned_twice spares=none\n"
    }
  }

  scan = numbers.filter_map(number => @row(number))
  if @passes(scan) {
    if asked is none { return "GO #t garments={fewest_pieces(scan)}\n" }
    return "SPARES #t bundle={numbers[0]} spares={@spares_for(scan, scan[0], asked)}\n"
  }

  // The blame narrows to those with a spare, then to those with the most clashes.
  var faulty = scan.filter(row => @reason_for(row, scan) is not none)
  if faulty.any(row => @spares_for(scan, row) != "none") {
    faulty.retain(row => @spares_for(scan, row) != "none")
  }

  most_clashes = faulty.map(row => @rivals_of(row, scan).size).max()
  faulty.retain(row => @rivals_of(row, scan).size == most_clashes)
  offender = faulty.sorted_by(row => -row.number)[0]
  reason = @reason_for(offender, scan) else panic("it's one of the faulty rows")
  "STOP #t bundle={offender.number} reason={reason} spares={@spares_for(scan, offender)}\n"
}

// ## The model of REPLACE

data Exchange { pulled: Row, spare: Row }

// Every way to give up to four unstarred rows their own spares, with the lowest number first.
fn Factory.ways_to_swap(self, scan: [Row], starred: [Int]) -> List<List<Exchange>> {
  var ways: List<List<Exchange>> = [[]]
  for pulled in scan.sorted_by(row => row.number) {
    if starred.has(pulled.number) { continue }
    spares = @rows.filter(row => row.is_spare and row.panel == pulled.panel and not scan.has(row))
    for way in ways.filter(way => way.size < 4) {
      for spare in spares {
        if not way.any(made => made.spare == spare) {
          ways.push(way + [Exchange { pulled, spare }])
        }
      }
    }
  }

  ways
}

fn staying(scan: [Row], way: [Exchange]) -> List<Row> {
  scan.filter(row => not way.any(made => made.pulled == row))
}

fn Factory.is_plan(self, scan: [Row], way: [Exchange]) -> Bool {
  kept = staying(scan, way)
  not way.is_empty()
    and not kept.is_empty()
    and way.all(made => made.spare.pieces >= fewest_pieces(kept))
    and @passes(kept + way.map(made => made.spare))
}

// What makes one plan better than another, in order. Lower is better.
fn merits(scan: [Row], plan: [Exchange]) -> List<Int> {
  totals: List<Int> = [
    plan.size,
    -fewest_pieces(staying(scan, plan)),
    plan.sum(made => made.spare.pieces),
    plan.count(made => made.spare.side != made.pulled.side),
  ]
  totals + plan.flat_map(made => [made.pulled.number, made.spare.number])
}

// Returns the one reply that REPLACE may give, and what settled it.
fn Factory.remedy(self, numbers: [Int], starred: [Int]) -> (Text, Text) {
  checked = @reply(numbers)
  if ["GO", "unknown", "scanned_twice"].any(word => checked.contains(word)) {
    return (checked, "as checked")
  }

  scan = numbers.filter_map(number => @row(number))
  plans = @ways_to_swap(scan, starred)
    .filter(way => @is_plan(scan, way))
    .sorted_by(plan => merits(scan, plan))
  best = plans.first() else return ("SWAP #t swaps=none\n", "none")

  swaps = best.map(made => "{made.pulled.number}:{made.spare.number}").join(",")
  reply = "SWAP #t swaps={swaps} garments={fewest_pieces(staying(scan, best))}\n"
  next = plans.get(1) else return (reply, "the only plan")
  (ours, theirs) = (merits(scan, best), merits(scan, next))
  rule = [1, 2, 3, 4].first_where(rule => ours[rule - 1] != theirs[rule - 1]) else 5
  (reply, "{best.size} swaps, by rule {rule}")
}

// ## Small factories

const slots: List<(Text, Text)> = [
  ("front", ""),
  ("back", ""),
  ("sleeve", "left"),
  ("sleeve", "right"),
]

fn usually(edit rng: random.Rng, usual: Str, other: Str) -> Text {
  if rng.below(10) == 0 { other } else { usual }
}

// Each slot has six bundles, which mostly agree so that go-aheads and spares are common.
fn random_factory(edit rng: random.Rng) -> Factory {
  shades: List<Text> = ["a", "b", "c"]
  var rows = List<Row>(), approved = List<(Text, Text)>()
  for number in 0..6 * slots.size {
    (panel, side) = slots[number % slots.size]
    is_spare = rng.below(2) == 0
    rows.push(Row {
      number,
      style: usually(edit rng, "tee", "polo"),
      size: usually(edit rng, "m", "l"),
      panel,
      side: usually(edit rng, side, ["", "left", "right"][rng.below(3)]),
      layers: if is_spare and rng.below(2) == 0 { "," } else { usually(edit rng, "1,3", "2,3") },
      shade: shades[rng.below(3)],
      pieces: [0, 1, 2, 2, 3, 3, 3, 3, 3, 4][rng.below(10)],
      is_spare,
    })
  }

  for a in shades {
    for b in shades {
      if rng.below(2) == 0 { approved.push((a, b)) }
    }
  }

  rng.shuffle(edit rows)
  Factory { rows, approved }
}

// The shades may repeat, and no bundle has the last.
fn Factory.put_shades_on_hold(edit self, edit rng: random.Rng, count: Size) {
  for _ in 0..count { @held.push(["a", "b", "c", "d", "z"][rng.below(5)]) }
}

// Some have extra bundles, which may be repeats, or numbers that aren't in the records.
fn Factory.random_scan(self, edit rng: random.Rng) -> List<Int> {
  var numbers = List.filled_by(2 + rng.below(3), slot => slot + slots.size * rng.below(6))
  while rng.below(4) == 0 { numbers.push(rng.below(@rows.size + 4)) }
  rng.shuffle(edit numbers)
  numbers
}

// A scan with several faults, and a shelf that often mends them. Counts vary little, so that plans
// tie, and in some factories most bundles were recut, so that the spares settle the layers.
fn random_trouble(edit rng: random.Rng) -> (Factory, List<Int>) {
  shades: List<Text> = ["a", "b", "c", "d"]
  panels = slots + [("collar", ""), ("pocket", "")]
  scanned = panels[rng.below(3)..4 + rng.below(3)]
  recut_in_ten = [0, 5, 10][rng.below(3)]
  var numbers = List.filled_by(4 * scanned.size, i => 1 + i)
  rng.shuffle(edit numbers)

  var rows = List<Row>(), approved = List<(Text, Text)>()
  for at, number in numbers {
    (panel, side) = scanned[at % scanned.size]
    is_scanned = at < scanned.size
    is_recut = rng.below(10) < if is_scanned { recut_in_ten } else { 5 }
    rows.push(Row {
      number,
      style: "tee",
      size: usually(edit rng, "m", if is_scanned { "l" } else { "m" }),
      panel,
      side: usually(edit rng, side, ["", "left", "right"][rng.below(3)]),
      layers: if is_recut { "," } else { ["1,3", "1,3", "1,3", "2,3"][rng.below(4)] },
      shade: shades[rng.below(4)],
      pieces: if is_scanned {
        [0, 1, 2, 2, 2, 3, 3][rng.below(7)]
      } else {
        [2, 3, 3, 3, 4][rng.below(5)]
      },
      is_spare: is_recut or rng.below(10) < if is_scanned { 3 } else { 9 },
    })
  }

  for at, a in shades {
    for b in shades[..at] {
      if rng.below(3) > 0 { approved.push((a, b)) }
    }
  }

  (Factory { rows, approved }, numbers[..scanned.size])
}

fn Factory.ask(self, request: Str, numbers: [Int], starred: [Int] = []) -> Text {
  var bundles_csv = "bundle,style,size,panel,side,first_layer,last_layer,shade,pieces,spare\n"
  for row in @rows {
    bundles_csv += "{row.number},{row.style},{row.size},{row.panel},{row.side},{row.layers},"
    bundles_csv += "{row.shade},{row.pieces},{if row.is_spare { "yes" } else { "no" }}\n"
  }

  pairs = @approved.map(((a, b)) => "{a},{b},\n").join("")
  holds = @held.map(shade => "{shade},,yes\n").join("")
  records = sheets.parse(bundles_csv, "shade,approved_with,hold\n{holds}{pairs}").records
  words =
    numbers.map(number => if starred.has(number) { "*{number}" } else { "{number}" }).join(" ")
  protocol.reply_to(records, "{request} {words}") else panic("a command gets a reply")
}

// ## The comparison

fn field(reply: Str, name: Str) -> Text {
  for word in reply.words() {
    if word.strip_prefix("{name}=") is some(value) { return value }
  }

  panic("there's no {name} in {reply}")
}

// Returns what kind of answer it was.
fn compare_one_scan(seed: u64, holds: Size = 0) -> Text {
  var rng = random.new(seed), factory = random_factory(edit rng)
  factory.put_shades_on_hold(edit rng, holds)
  numbers = factory.random_scan(edit rng)
  reply = factory.ask("CHECK #t", numbers)
  expect reply == factory.reply(numbers)
  expect factory.ask("CHECK #t", numbers.reversed()) == reply

  asked = 1 + rng.below(4)
  offer = factory.ask("SPOILED #t x{asked}", numbers)
  expect offer == factory.reply(numbers, asked)

  kind = if reply.starts_with("GO") { "go" } else { field(reply, "reason") }
  has_spares = field(offer, "spares") != "none"

  // If any one swap would get the station sewing again, it's offered one.
  if kind != "go" and kind != "unknown" and kind != "scanned_twice" {
    scan = numbers.filter_map(number => factory.row(number))
    expect has_spares == scan.any(row => factory.spares_for(scan, row) != "none")
  }

  if has_spares { "{kind}, with spares" } else { kind }
}

test "the replies agree with the model" (seed: u64) { _ = compare_one_scan(seed) }

test "the model is compared on every kind of answer" {
  kinds = Set.of(List.filled_by(1000, seed => compare_one_scan(u64(seed))))
  for kind in ["go", "style", "size", "same_piece", "layers", "shade", "empty", "unpaired"] {
    expect kinds.has(kind) and kinds.has("{kind}, with spares")
  }

  expect kinds.has("unknown") and kinds.has("scanned_twice")
}

// Returns what settled the reply.
fn compare_one_remedy(edit rng: random.Rng, factory: Factory, numbers: [Int]) -> Text {
  var starred = List<Int>()
  for number in numbers {
    if rng.below(8) == 0 { starred.push(number) }
  }

  (expected, settled_by) = factory.remedy(numbers, starred)
  reply = factory.ask("REPLACE #t", numbers, starred)
  expect reply == expected
  expect factory.ask("REPLACE #t", numbers.reversed(), starred) == reply

  // Making the swaps gets the go-ahead that was promised.
  if reply.starts_with("SWAP") and field(reply, "swaps") != "none" {
    var rescan = copy numbers
    for swap in field(reply, "swaps").split(',') {
      [pulled, spare] = swap.split(':').filter_map(word => word.to_int()) else panic("it's a pair")
      expect not starred.has(pulled)
      rescan = rescan.map(number => if number == pulled { spare } else { number })
    }

    expect factory.ask("CHECK #t", rescan) == "GO #t garments={field(reply, "garments")}\n"
  }

  settled_by
}

fn compare_in_trouble(seed: u64, holds: Size = 0) -> Text {
  var rng = random.new(seed)
  var (factory, numbers) = random_trouble(edit rng)
  factory.put_shades_on_hold(edit rng, holds)
  compare_one_remedy(edit rng, factory, numbers)
}

test "the plans agree with the model" (seed: u64) {
  _ = compare_in_trouble(seed)

  var rng = random.new(seed)
  factory = random_factory(edit rng)
  numbers = factory.random_scan(edit rng)
  _ = compare_one_remedy(edit rng, factory, numbers)
}

test "the model is compared on plans of every size, and on every rule for the best" {
  set_time_limit(120s)
  kinds = Set.of(List.filled_by(2000, seed => compare_in_trouble(u64(seed))))
  expect kinds.has("as checked") and kinds.has("none") and kinds.has("the only plan")
  for size in 1..=4 { expect kinds.any(kind => kind.starts_with("{size} swaps")) }
  for rule in 1..=5 { expect kinds.any(kind => kind.ends_with("rule {rule}")) }
}

test "the replies and the plans agree with the model when shades are on hold" (seed: u64) {
  for holds in 1..=2 {
    _ = compare_one_scan(seed, holds)
    _ = compare_in_trouble(seed, holds)
  }
}

test "the model is compared on stops for a hold, and on plans of every size beside one" {
  set_time_limit(120s)
  stops = Set.of(List.filled_by(500, seed => compare_one_scan(u64(seed), holds: 1)))
  expect stops.has("on_hold") and stops.has("on_hold, with spares") and stops.has("go, with spares")

  plans = Set.of(List.filled_by(1000, seed => compare_in_trouble(u64(seed), holds: 1)))
  for size in 1..=4 { expect plans.any(kind => kind.starts_with("{size} swaps")) }
}

test "any bytes after a command get one short line, and no go-ahead without records" (
  bytes: List<u8>,
) {
  records = sheets.parse(
    "bundle,style,size,panel,side,first_layer,last_layer,shade,pieces,spare\n",
    "shade,approved_with\n",
  ).records
  start = each("CHECK #t ", "SPOILED #t x1 ", "REPLACE #t ", "REPLACE #t *")
  reply = protocol.reply_to(records, concat([start, bytes])) else panic("a command gets a reply")
  expect reply.starts_with("ERROR #t ") or reply.starts_with("STOP #t ")
  expect reply.size < 100 and reply.lines().size == 1
}
