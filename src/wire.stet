// What a datagram means, in the words of README.md. Only claims use these. The limits are written
// out, and nothing is shared with protocol.stet, so that one slip can't change both.
import ./bundles { Number }

pub spec fn words_of(datagram: [u8]) -> List<List<u8>> { datagram.utf8_lossy().word_list() }

pub spec fn is_tag(word: [u8]) -> Bool {
  2 <= word.size <= 33
    and word[0] == '#'
    and every c in word[1..] { c is 'a'..='z' | 'A'..='Z' | '0'..='9' | '-' | '_' }
}

pub spec fn is_digits(word: [u8]) -> Bool {
  word.size > 0 and every c in word { '0' <= c <= '9' }
}

pub spec fn is_number(word: [u8]) -> Bool {
  is_digits(word) and value_of_digits(word, 10) < 1_000_000_000_000_000_000
}

pub spec fn is_count(word: [u8]) -> Bool {
  word.size > 0
    and word[0] == 'x'
    and is_digits(word[1..])
    and 1 <= value_of_digits(word[1..], 10) <= 1 << 56
}

pub spec fn is_scan(words: [List<u8>]) -> Bool {
  2 <= words.size <= 64 and every word in words { is_number(word) }
}

// There's one number for each word.
pub spec fn numbers_in(words: [List<u8>]) -> [Number] { words.map(word => number_in(word)) }

pub spec fn number_in(word: [u8]) -> Number {
  if is_number(word) { value_of_digits(word, 10) } else { 0 }
}

pub spec fn is_check(words: [List<u8>]) -> Bool {
  words.size >= 2 and words[0] == "CHECK" and is_tag(words[1]) and is_scan(words[2..])
}

pub spec fn is_spoiled(words: [List<u8>]) -> Bool {
  words.size >= 3
    and words[0] == "SPOILED"
    and is_tag(words[1])
    and is_count(words[2])
    and is_scan(words[3..])
}
