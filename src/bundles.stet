// A bundle is a stack of identical cut panels, with one piece for each garment.
import unicode

// The number on a bundle's ticket, of up to 18 digits.
pub type Number = Int where 0 <= it <= 999_999_999_999_999_999

// A style, a size, a panel or a shade, in the form that `name_of` gives it.
pub type Name = Text where not it.is_empty()

pub type Side = left | right

// The layers of the spread fabric that a bundle was cut from, including both ends.
pub data Layers { first: Size, last: Size } where 1 <= first <= last

pub data Bundle {
  number: Number,
  style: Name,
  size: Name,
  panel: Name,
  side: Side?,      // A panel that isn't one of a pair, such as a back, has none.
  layers: Layers?,  // A spare that was recut has none.
  shade: Name,
  pieces: Size,
  is_spare: Bool,
}

pub fn parse_number(digits: Str) -> Number? { Number.of(try digits.parse_digits(10)) }

// Vietnamese keyboards write an accented letter as one character or as several, and people vary
// the case, so every name is reduced to one spelling. Returns none if it's blank.
pub fn name_of(typed: Str) -> Name? {
  key = unicode.name_key(typed)
  Name.of(if key.is_ascii() { key } else { respelled(key) })
}

// Makes each no-break space a space, and puts the tone of oa, oe or uy on the first vowel.
fn respelled(key: Str) -> Text {
  var name = "", previous = ' '
  name.reserve(key.size)
  for letter in key.chars {
    if with_tone_first(previous, letter) is some(vowels) {
      _ = name.pop()
      name.add(vowels)
    } else {
      name.push_char(if letter == '\u{a0}' { ' ' } else { letter })
    }

    previous = letter
  }

  name
}

table with_tone_first(first: Char, second: Char) -> Str? {
  'o' | 'à' => "òa"
  'o' | 'á' => "óa"
  'o' | 'ả' => "ỏa"
  'o' | 'ã' => "õa"
  'o' | 'ạ' => "ọa"
  'o' | 'è' => "òe"
  'o' | 'é' => "óe"
  'o' | 'ẻ' => "ỏe"
  'o' | 'ẽ' => "õe"
  'o' | 'ẹ' => "ọe"
  'u' | 'ỳ' => "ùy"
  'u' | 'ý' => "úy"
  'u' | 'ỷ' => "ủy"
  'u' | 'ỹ' => "ũy"
  'u' | 'ỵ' => "ụy"
  _   | _   => none
}

expect parse_number("000123") == 123
expect parse_number(each("", "-1", "+1", "1.0", "12a", "1000000000000000000")) is none
expect name_of(" ĐỎ-1 ") == name_of("đo\u{309}-1")
expect name_of("đỏ-1") != name_of("đo-1")
expect name_of(" ") is none
