// Picks the quantities out of a problem's wording.
import unicode
import ./digit_gaps { cut_before_lone_one }
import ./measurement { Measurement }
import ./reading { try_measurement }

// The longest is something like "6.67 × 10^-11 N m^2 kg^-2".
const max_words = 6

// Finds each number that has a unit after it.
pub fn quantities_in(prose: Str) -> List<Measurement> {
  words = words_in(prose)
  var found = List<Measurement>(), start = 0
  while start < words.size {
    (quantity, length) = leading_quantity(words[start..]) else {
      start += unread_length(words[start..])
      continue
    }

    found.push(quantity)
    start += length
  }

  found
}

// Returns how many words to pass over where they begin no quantity. The lone 1 in "1,200 1/s" is
// the unit's, so it goes with its number even though that can't be read.
fn unread_length(words: [Text]) -> Int {
  if words[0].bytes.last() is not some('0'..='9') { return 1 }
  following = words[1..min(3, words.size)].join(" ")
  (before, rest) = cut_before_lone_one(following)
  if before.is_empty() and not rest.is_empty() { 2 } else { 1 }
}

// A hyphen before a unit is a gap too, as in "a 2.0-kg block".
fn words_in(prose: Str) -> List<Text> {
  chars = prose.chars.list()
  var spaced = ""
  for at, char in chars {
    is_hyphen = char == '-'
      and (at > 0 and chars[at - 1].is_digit())
      and chars.get(at + 1) is some(next)
      and (unicode.is_letter(next) or next == '°')
    is_gap = is_hyphen or char is '=' | '≈' | '—' | '“' | '”' | '"'
    spaced.push_char(if is_gap { ' ' } else { char })
  }

  unicode.words(spaced).map(word => "{word}")
}

// Returns the longest that the words begin with, and how many of them it takes.
fn leading_quantity(words: [Text]) -> (Measurement, Int)? {
  if not words[0].bytes.any(byte => byte.is_digit()) { return none }

  var found: (Measurement, Int)? = none
  for length in 1..=min(max_words, words.size) {
    if found is not none and ends_unit(words[length - 2], words[length - 1]) { break }
    quantity = read_unpunctuated(words[..length].join(" ")) else continue
    if not quantity.label.is_empty() { found = (quantity, length) }
  }

  found
}

// Some units are also words, as in "a 2.0 kg bar" and "5 m in the air".
fn ends_unit(last: Str, next: Str) -> Bool {
  last.ends_with(".")
    or next.starts_with("(")
    or ["in", "bar", "day", "us"].any(word => next.starts_with(word))
}

// A closing bracket may be the sentence's or the unit's, so as little as possible is taken off.
fn read_unpunctuated(text: Str) -> Measurement? {
  var rest = text.strip_prefix("(") else text.strip_prefix("[") else text
  loop {
    if try_measurement(rest) is some(quantity) { return quantity }
    if rest.bytes.last() is not some('.' | ',' | ';' | ':' | '?' | '!' | ')' | ']') { return none }
    rest = rest[..rest.size - 1]
  }
}
