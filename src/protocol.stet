// Turns a station's datagram into the reply. README.md describes both.
import ./bundles { Number, parse_number }
import ./records { Records }
import ./rules { Fault }
import ./verdicts { Scan, Verdict }

// With this many, the longest reply is under 600 bytes, so it isn't split into fragments.
const max_spares_listed = 20
const max_tag_size = 32
const tag_characters = ascii_set_where(c => c is 'a'..='z' | 'A'..='Z' | '0'..='9' | '-' | '_')

type Mistake = bad_tag | bad_number | too_few_bundles | too_many_bundles

// Returns none for a datagram that doesn't begin with a command. No reply begins with one, so two
// servers can't be tricked into answering each other forever.
pub fn reply_to(records: Records, datagram: [u8]) -> Text? {
  text = datagram.utf8_lossy()
  words = text.words().list()
  if words.first() != "CHECK" { return none }
  if words.size < 2 or not is_tag(words[1]) { return error_line("#", :bad_tag) }

  tag = words[1]
  scan = parse_scan(words[2..]) catch mistake { return error_line(tag, mistake) }
  verdict_line(tag, verdicts.check(records, scan))
}

// ## Requests

// Without the #, a station that forgot its tag would have its first bundle go unchecked.
fn is_tag(word: Str) -> Bool {
  name = word.strip_prefix("#") else return false
  1 <= name.size <= max_tag_size and name.bytes.all(byte => tag_characters.has(byte))
}

fn parse_scan(words: [Str]) -> Scan fails Mistake {
  if words.size < 2 { fail :too_few_bundles }
  if words.size > verdicts.max_scanned { fail :too_many_bundles }
  words.map(word => parse_number(word) else fail Mistake.bad_number)
}

// ## Replies

fn error_line(tag: Str, mistake: Mistake) -> Text { "ERROR {tag} reason={mistake.name}\n" }

fn verdict_line(tag: Str, verdict: Verdict) -> Text {
  match verdict {
    :go(garments) => "GO {tag} garments={garments}\n"
    :stop(stop) =>
      "STOP {tag} bundle={stop.offender} {fault_fields(stop.fault)} {spare_fields(stop.spares)}\n"
  }
}

fn fault_fields(fault: Fault) -> Text {
  match fault {
    :scanned_twice => "reason=scanned_twice"
    :unknown => "reason=unknown"
    :clash(kind, other) => "reason={kind.name} with={other}"
    :empty => "reason=empty"
    :unpaired => "reason=unpaired"
  }
}

fn spare_fields(spares: [Number]) -> Text {
  if spares.is_empty() { return "spares=none" }
  listed = spares.first_items(max_spares_listed).map(number => "{number}").join(",")
  unlisted = spares.size - max_spares_listed
  if unlisted > 0 { "spares={listed} more={unlisted}" } else { "spares={listed}" }
}
