// What a datagram means and how a reply is spelled, in the words of README.md. Only claims use
// these. The limits are written out, and nothing is shared with protocol.stet, so that one slip
// can't change both.
import ./bundles { Number }
import ./plans { Swap }
import ./remedies { Remedy }
import ./rules { Clash, Fault }
import ./verdicts { Offer, Stop, Verdict }

// ## Requests

pub spec fn words_of(datagram: [u8]) -> List<List<u8>> { datagram.utf8_lossy().word_list() }

pub spec fn is_tag(word: [u8]) -> Bool {
  2 <= word.size <= 33
    and word[0] == '#'
    and every c in word[1..] { c is 'a'..='z' | 'A'..='Z' | '0'..='9' | '-' | '_' }
}

pub spec fn is_digits(word: [u8]) -> Bool {
  word.size > 0 and every c in word { '0' <= c <= '9' }
}

pub spec fn is_number(word: [u8]) -> Bool {
  is_digits(word) and value_of_digits(word, 10) < 1_000_000_000_000_000_000
}

pub spec fn is_count(word: [u8]) -> Bool {
  word.size > 0
    and word[0] == 'x'
    and is_digits(word[1..])
    and 1 <= value_of_digits(word[1..], 10) <= 1 << 56
}

pub spec fn is_scan(words: [List<u8>]) -> Bool {
  2 <= words.size <= 64 and every word in words { is_number(word) }
}

// There's one number for each word.
pub spec fn numbers_in(words: [List<u8>]) -> [Number] { words.map(word => number_in(word)) }

pub spec fn number_in(word: [u8]) -> Number {
  if is_number(word) { value_of_digits(word, 10) } else { 0 }
}

pub spec fn is_check(words: [List<u8>]) -> Bool {
  words.size >= 2 and words[0] == "CHECK" and is_tag(words[1]) and is_scan(words[2..])
}

pub spec fn is_spoiled(words: [List<u8>]) -> Bool {
  words.size >= 3
    and words[0] == "SPOILED"
    and is_tag(words[1])
    and is_count(words[2])
    and is_scan(words[3..])
}

pub spec fn is_starred(word: [u8]) -> Bool { word.size > 0 and word[0] == '*' }

pub spec fn without_star(word: [u8]) -> [u8] {
  if is_starred(word) { word[1..] } else { word }
}

pub spec fn is_marked_scan(words: [List<u8>]) -> Bool {
  2 <= words.size <= 64 and every word in words { is_number(without_star(word)) }
}

pub spec fn marked_numbers_in(words: [List<u8>]) -> [Number] {
  words.map(word => number_in(without_star(word)))
}

pub spec fn starred_numbers_in(words: [List<u8>]) -> [Number] {
  words.filter(word => is_starred(word)).map(word => number_in(without_star(word)))
}

pub spec fn is_replace(words: [List<u8>]) -> Bool {
  words.size >= 2 and words[0] == "REPLACE" and is_tag(words[1]) and is_marked_scan(words[2..])
}

pub spec fn is_request(words: [List<u8>]) -> Bool {
  is_check(words) or is_spoiled(words) or is_replace(words)
}

pub spec fn has_command(words: [List<u8>]) -> Bool {
  words.size > 0 and (words[0] == "CHECK" or words[0] == "SPOILED" or words[0] == "REPLACE")
}

// ## Replies

pub spec fn verdict_line(tag: [u8], verdict: Verdict) -> [u8] {
  match verdict {
    :go(garments) => "GO ".bytes + tag + " garments=" + signed_decimal(garments) + "\n"
    :stop(stop) => stop_line(tag, stop)
  }
}

pub spec fn offer_line(tag: [u8], spoiled: Number, offer: Offer) -> [u8] {
  match offer {
    :spares(spares) => "SPARES ".bytes + tag + bundle_field(spoiled) + spare_fields(spares) + "\n"
    :stop(stop) => stop_line(tag, stop)
  }
}

pub spec fn remedy_line(tag: [u8], remedy: Remedy) -> [u8] {
  match remedy {
    :as_checked(verdict) => verdict_line(tag, verdict)
    :swap(plan) => "SWAP ".bytes
      + tag
      + " swaps="
      + swap_list(plan.swaps)
      + " garments="
      + signed_decimal(plan.garments)
      + "\n"
    :no_plan => "SWAP ".bytes + tag + " swaps=none\n"
    :too_hard => "ERROR ".bytes + tag + " reason=too_hard\n"
  }
}

spec fn swap_list(swaps: [Swap]) -> [u8] {
  swaps.map(swap => signed_decimal(swap.pulled) + ":" + signed_decimal(swap.spare)).join(",")
}

// For words that begin with a command but aren't a request. The first mistake is the one reported.
pub spec fn error_line(words: [List<u8>]) -> [u8] {
  if words.size < 2 or not is_tag(words[1]) { return "ERROR # reason=bad_tag\n" }
  "ERROR ".bytes + words[1] + " reason=" + mistake_after_tag(words[0], words[2..]) + "\n"
}

spec fn mistake_after_tag(command: [u8], words: [List<u8>]) -> [u8] {
  if command == "CHECK" or command == "REPLACE" { return mistake_in_scan(words) }
  if words.size == 0 or not is_count(words[0]) { "bad_count" } else { mistake_in_scan(words[1..]) }
}

spec fn mistake_in_scan(words: [List<u8>]) -> [u8] {
  if words.size < 2 { return "too_few_bundles" }
  if words.size > 64 { "too_many_bundles" } else { "bad_number" }
}

pub spec fn stop_line(tag: [u8], stop: Stop) -> [u8] {
  fields = bundle_field(stop.offender) + fault_fields(stop.fault) + " " + spare_fields(stop.spares)
  "STOP ".bytes + tag + fields + "\n"
}

spec fn bundle_field(number: Number) -> [u8] { " bundle=".bytes + signed_decimal(number) + " " }

pub spec fn fault_fields(fault: Fault) -> [u8] {
  match fault {
    :unknown => "reason=unknown"
    :scanned_twice => "reason=scanned_twice"
    :clash(:style, other) => "reason=style with=".bytes + signed_decimal(other)
    :clash(:size, other) => "reason=size with=".bytes + signed_decimal(other)
    :clash(:layers, other) => "reason=layers with=".bytes + signed_decimal(other)
    :clash(:same_piece, other) => "reason=same_piece with=".bytes + signed_decimal(other)
    :clash(:shade, other) => "reason=shade with=".bytes + signed_decimal(other)
    :on_hold => "reason=on_hold"
    :empty => "reason=empty"
    :unpaired => "reason=unpaired"
  }
}

pub spec fn spare_fields(spares: [Number]) -> [u8] {
  if spares.size == 0 { return "spares=none" }
  if spares.size <= 20 { return "spares=".bytes + with_commas(spares) }
  "spares=".bytes + with_commas(spares[..20]) + " more=" + signed_decimal(spares.size - 20)
}

spec fn with_commas(numbers: [Number]) -> [u8] {
  numbers.map(number => signed_decimal(number)).join(",")
}
