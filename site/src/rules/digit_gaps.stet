// What a gap before a digit means. In "12 000" it's only between groups of digits, but in
// "0.050 1/s" it ends the number.
import unicode

// Cuts the text before a lone 1, which is one that stands by itself before the first slash. The
// second part is empty if there's none.
pub fn cut_before_lone_one(text: Str) -> (Str, Str) {
  (above, some(_)) = text.cut('/') else return (text, "")
  (before, some(gap)) = above.cut_last('1') else return (text, "")
  is_alone = before.bytes.last() is not some('0'..='9') and unicode.trim(gap).is_empty()
  if is_alone { (before, text[before.size..]) } else { (text, "") }
}

// Joins digits that are grouped in threes, as in "12 000" or "6.626 070 15".
pub fn without_digit_gaps(text: Str) -> Text {
  var joined = "", last = ""
  for part in text.replace("\u{2009}", " ").replace("\u{202f}", " ").split(' ') {
    before = last.size - 1 - (last.bytes.find_last_where(byte => not byte.is_digit()) else -1)
    after = part.bytes.find_where(byte => not byte.is_digit()) else part.size

    // The groups are counted from the point, so only the furthest on each side may be short.
    (nearer, further) = if joined.has('.') { (before, after) } else { (after, before) }
    if not (nearer == 3 and 1 <= further <= 3) { joined.add(" ") }
    joined.add(part)
    last = part
  }

  joined
}
