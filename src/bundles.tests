// The first is no tone, and then come huyền, sắc, hỏi, ngã and nặng.
const tones = ["", "\u{300}", "\u{301}", "\u{309}", "\u{303}", "\u{323}"]
const vowels = ["a", "ă", "â", "e", "ê", "i", "o", "ô", "ơ", "u", "ư", "y"]

test "words are one name just if they differ in case, encoding or where oa, oe or uy has its tone" {
  (before, after) = each(("", ""), ("kh", "n-1"), ("hoả thuỷ ", " khỏe"))
  var word_named = Map<Name, Text>(), name_for = Map<Text, Name>()
  for a in vowels {
    for b in vowels {
      for first in tones {
        for second in tones {
          is_movable = ["oa", "oe", "uy"].has(a + b) and (first == "" or second == "")
          word = if is_movable { "{a}{b}{first}{second}" } else { "{a}{first}{b}{second}" }
          typed = "{before}{a}{first}{b}{second}{after}"
          for spelling in [unicode.nfc(typed), unicode.nfd(typed), unicode.upper(typed)] {
            name = name_of(spelling) else panic("it isn't blank")
            expect word_named.get_or_insert(name, word) == word
            expect name_for.get_or_insert(word, name) == name
          }
        }
      }
    }
  }
}

test "a no-break space is a space, and no other gap is" {
  gaps = [" ", "\u{a0}", "  ", " \u{a0}", "\u{a0}\u{a0}", "", "-", "\u{2013}", "\t", "\u{200b}"]
  (a, b) = (each(gaps), each(gaps))
  expect (name_of("NAVY{a}C{a}1") == name_of("NAVY{b}C{b}1"))
    == (a.replace("\u{a0}", " ") == b.replace("\u{a0}", " "))
}
