// Turns a station's datagram into the reply. README.md describes both.
import ./bundles { Number, parse_number }
import ./effort { max_steps }
import ./promises { belong_together }
import ./records { Records }
import ./remedies { Remedy }
import ./rules { Fault }
import ./scans { MarkedScan, Numbers, Scan }
import ./verdicts { Stop, Verdict }
import ./wire

// With this many, the longest reply is under 600 bytes, so it isn't split into fragments.
const max_spares_listed = 20
const max_tag_size = 32
const tag_characters = ascii_set_where(c => c is 'a'..='z' | 'A'..='Z' | '0'..='9' | '-' | '_')

type Command = check | spoiled | replace

type Request =
  | check(Numbers)
  | spoiled(Numbers, needed: Size)  // The spoiled bundle comes first.
  | replace(Numbers, sewn_in: List<Number>)

type Mistake = bad_tag | bad_number | bad_count | too_few_bundles | too_many_bundles

// Returns none for a datagram that doesn't begin with a command. No reply begins with one, so two
// servers can't be tricked into answering each other forever. `steps` limits the search for a plan.
pub fn reply_to(records: Records, datagram: [u8], steps: Size = max_steps) -> Text? {
  spec sent = wire.words_of(datagram)

  // Every number in the datagram counts, and nothing garbled gets a go-ahead.
  claim (result is some(reply) and reply.starts_with("GO"))
    == ((wire.is_check(sent) and belong_together(records, wire.numbers_in(sent[2..])))
      or (wire.is_replace(sent) and belong_together(records, wire.marked_numbers_in(sent[2..]))))

  // A request gets the verdict on its own numbers, with its own tag.
  claim if wire.is_check(sent) {
    if verdicts.check(records, Scan(wire.numbers_in(sent[2..]))) returns verdict {
      result is some(reply) and reply == wire.verdict_line(sent[1], verdict)
    }
  }

  claim if wire.is_spoiled(sent) {
    spec numbers = wire.numbers_in(sent[3..])
    spec needed = value_of_digits(sent[2][1..], 10)
    if verdicts.replace_spoiled(records, Scan(numbers), numbers[0], needed) returns offer {
      result is some(reply) and reply == wire.offer_line(sent[1], numbers[0], offer)
    }
  }

  claim if wire.is_replace(sent) {
    spec marked = MarkedScan(wire.marked_numbers_in(sent[2..]), wire.starred_numbers_in(sent[2..]))
    if remedies.find(records, marked, steps) returns remedy {
      result is some(reply) and reply == wire.remedy_line(sent[1], remedy)
    }
  }

  // Anything else gets an error if it begins with a command, and otherwise nothing.
  claim (result is not none) == wire.has_command(sent)
  claim if result is some(reply) and not wire.is_request(sent) {
    reply.starts_with("ERROR ") and reply == wire.error_line(sent)
  }

  claim never panics
  claim terminates

  text = datagram.utf8_lossy()
  words = text.words().list()
  command = try command_named(try words.first())
  if words.size < 2 or not is_tag(words[1]) { return error_line("#", :bad_tag) }

  tag = words[1]
  request = parse_request(command, words[2..]) catch mistake { return error_line(tag, mistake) }
  match request {
    :check(numbers) => {
      scan = Scan(numbers)
      proof promises.reordering_keeps_belonging(records, scan.numbers, numbers)
      verdict_line(tag, verdicts.check(records, scan))
    }
    :spoiled(numbers, needed) => match verdicts.replace_spoiled(
      records,
      Scan(numbers),
      numbers[0],
      needed,
    ) {
      :spares(spares) => "SPARES {tag} bundle={numbers[0]} {spare_fields(spares)}\n"
      :stop(stop) => stop_line(tag, stop)
    }
    :replace(numbers, sewn_in) => {
      marked = MarkedScan(numbers, sewn_in)
      proof promises.reordering_keeps_belonging(records, marked.scan.numbers, numbers)
      remedy_line(tag, remedies.find(records, marked, steps))
    }
  }
}

// Whether a try with more steps might get a better reply. This reads the text so that `reply_to`
// can return just the bytes that are sent, which its claims and main's are about. No other reply
// ends this way, since the only words of a station's that come back are its tag and its numbers.
pub fn gave_up(reply: Str) -> Bool { reply.ends_with(" reason=too_hard\n") }

// Two requests that differ only in the order of the scan get the same reply, byte for byte.
pub proof fn order_changes_no_reply(records: Records, a: [u8], b: [u8], steps: Size) {
  spec first = wire.words_of(a)
  spec second = wire.words_of(b)

  claim if wire.is_check(first)
      and wire.is_check(second)
      and first[1] == second[1]
      and is_permutation(wire.numbers_in(first[2..]), wire.numbers_in(second[2..])) {
    if reply_to(records, a, steps) returns reply and reply_to(records, b, steps) returns other {
      reply == other
    }
  } by {
    // Both become the same Scan.
    scans.order_is_forgotten(wire.numbers_in(first[2..]), wire.numbers_in(second[2..]))
  }

  // The spoiled bundle has to stay first.
  claim if wire.is_spoiled(first)
      and wire.is_spoiled(second)
      and first[1] == second[1]
      and first[2] == second[2]
      and first[3] == second[3]
      and is_permutation(wire.numbers_in(first[3..]), wire.numbers_in(second[3..])) {
    if reply_to(records, a, steps) returns reply and reply_to(records, b, steps) returns other {
      reply == other
    }
  } by {
    // Both become the same Scan.
    scans.order_is_forgotten(wire.numbers_in(first[3..]), wire.numbers_in(second[3..]))
  }

  // Each star stays with its number.
  claim if wire.is_replace(first)
      and wire.is_replace(second)
      and first[1] == second[1]
      and is_permutation(wire.marked_numbers_in(first[2..]), wire.marked_numbers_in(second[2..]))
      and is_permutation(
        wire.starred_numbers_in(first[2..]),
        wire.starred_numbers_in(second[2..]),
      ) {
    if reply_to(records, a, steps) returns reply and reply_to(records, b, steps) returns other {
      reply == other
    }
  } by {
    // Both become the same MarkedScan.
    scans.marks_are_unordered(
      wire.marked_numbers_in(first[2..]),
      wire.marked_numbers_in(second[2..]),
      wire.starred_numbers_in(first[2..]),
      wire.starred_numbers_in(second[2..]),
    )
  }
}

// ## Requests

table command_named(word: Str) -> Command? {
  "CHECK"   => :check
  "SPOILED" => :spoiled
  "REPLACE" => :replace
  else      => none
}

// Without the #, a station that forgot its tag would have its first bundle go unchecked.
fn is_tag(word: Str) -> Bool {
  claim result == wire.is_tag(word)

  name = word.strip_prefix("#") else return false
  1 <= name.size <= max_tag_size and name.bytes.all(byte => tag_characters.has(byte))
}

fn parse_request(command: Command, words: [Str]) -> Request fails Mistake {
  match command {
    :check => :check(parse_numbers(words))
    :spoiled => {
      needed = parse_count(words.first() else fail :bad_count) else fail :bad_count
      :spoiled(parse_numbers(words[1..]), needed)
    }
    :replace => :replace(parse_marked_numbers(words), starred_numbers(words))
  }
}

// A count is written as in x3, so that it can't be mistaken for a bundle's number.
fn parse_count(word: Str) -> Size? {
  claim (result is not none) == wire.is_count(word)
  claim if result is some(count) { count == value_of_digits(word.bytes[1..], 10) }

  count = try (try word.strip_prefix("x")).parse_digits(10)
  if count == 0 { none } else { Size.of(count) }
}

fn parse_numbers(words: [Str]) -> Numbers fails Mistake {
  claim succeeds == wire.is_scan(words)
  claim if succeeds { result == wire.numbers_in(words) }

  if words.size < 2 { fail :too_few_bundles }
  if words.size > scans.max_size { fail :too_many_bundles }
  words.map(word => parse_number(word) else fail Mistake.bad_number)
}

fn parse_marked_numbers(words: [Str]) -> Numbers fails Mistake {
  claim succeeds == wire.is_marked_scan(words)
  claim if succeeds { result == wire.marked_numbers_in(words) }

  parse_numbers(words.map(word => word.trim_prefix("*")))
}

fn starred_numbers(words: [Str]) -> List<Number> {
  claim if wire.is_marked_scan(words) { result == wire.starred_numbers_in(words) }

  words.filter_map(word => parse_number(try word.strip_prefix("*")))
}

// ## Replies

fn error_line(tag: Str, mistake: Mistake) -> Text { "ERROR {tag} reason={mistake.name}\n" }

fn verdict_line(tag: Str, verdict: Verdict) -> Text {
  claim result == wire.verdict_line(tag, verdict)

  match verdict {
    :go(garments) => "GO {tag} garments={garments}\n"
    :stop(stop) => stop_line(tag, stop)
  }
}

fn remedy_line(tag: Str, remedy: Remedy) -> Text {
  claim result == wire.remedy_line(tag, remedy)

  match remedy {
    :as_checked(verdict) => verdict_line(tag, verdict)
    :swap(plan) => {
      swaps = plan.swaps.map(swap => "{swap.pulled}:{swap.spare}").join(",")
      "SWAP {tag} swaps={swaps} garments={plan.garments}\n"
    }
    :no_plan => "SWAP {tag} swaps=none\n"
    :too_hard => "ERROR {tag} reason=too_hard\n"
  }
}

fn stop_line(tag: Str, stop: Stop) -> Text {
  claim result == wire.stop_line(tag, stop)

  "STOP {tag} bundle={stop.offender} {fault_fields(stop.fault)} {spare_fields(stop.spares)}\n"
}

fn fault_fields(fault: Fault) -> Text {
  claim result == wire.fault_fields(fault)

  match fault {
    :scanned_twice => "reason=scanned_twice"
    :unknown => "reason=unknown"
    :on_hold => "reason=on_hold"
    :clash(kind, other) => "reason={kind.name} with={other}"
    :empty => "reason=empty"
    :unpaired => "reason=unpaired"
  }
}

fn spare_fields(spares: [Number]) -> Text {
  claim result == wire.spare_fields(spares)

  if spares.is_empty() { return "spares=none" }
  listed = spares.first_items(max_spares_listed).map(number => "{number}").join(",")
  unlisted = spares.size - max_spares_listed
  if unlisted > 0 { "spares={listed} more={unlisted}" } else { "spares={listed}" }
}
