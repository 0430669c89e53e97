// Splits what an author types into numbers, words and signs. Text that's pasted from a typeset
// page, such as "½ m v²", gives the same tokens as its plain spelling.
import unicode
import ./digit_gaps { cut_before_lone_one, without_digit_gaps }
import ./figure { Figure, max_figures }
import ./kinds { raised_digits }

// `why` is a sentence for the author.
pub data Unreadable { why: Text }

pub type Token = number(Figure) | word(Text) | sign(Char)

pub type Tokens { all: List<Token>, next: Size = 0, has_lone_one: Bool = false }

// This is far more than fits on a printed line, and it bounds how deep the readers recurse.
const max_chars = 400

pub fn Tokens.new(text: Str) -> Tokens {
  if text.char_count() > max_chars { fail Unreadable { why: "This is too long for one line." } }

  var cursor = Cursor { chars: plain_spelling(text).chars.list() }, all = List<Token>()
  while cursor.peek() is some(char) {
    if char == ' ' { cursor.at += 1 } else { all.push(cursor.token(char)) }
  }

  Tokens { all }
}

// Unlike a formula, a value may have its digits in groups. A lone 1 is never one of those.
pub fn Tokens.of_value(text: Str) -> Tokens {
  plain = text.replace("÷", "/")
  (grouped, rest) = cut_before_lone_one(plain)
  Tokens { ..Tokens(without_digit_gaps(grouped) + rest), has_lone_one: not rest.is_empty() }
}

pub fn Tokens.peek(self) -> Token? { @all.get(@next) }

pub fn Tokens.pop(edit self) -> Token? {
  token = try @peek()
  @next += 1
  token
}

// Steps past these tokens, if they're what comes next.
pub fn Tokens.eat_all(edit self, wanted: [Token]) -> Bool {
  end = @next + wanted.size
  if end > @all.size or @all[@next..end] != wanted { return false }
  @next = end
  true
}

pub fn Tokens.eat(edit self, sign: Char) -> Bool { @eat_all([:sign(sign)]) }

const one = Token.number(Figure.read("1") else panic("1 is a figure"))

// Steps past a value's lone 1, if that's what comes next.
pub fn Tokens.eat_lone_one(edit self) -> Bool {
  @has_lone_one and @all.get(@next + 1) == :sign('/') and @eat_all([one])
}

pub fn Tokens.close_bracket(edit self) {
  if not @eat(')') {
    fail Unreadable { why: "A bracket is opened and never closed." }
  }
}

pub fn Tokens.finish(self) {
  if @peek() is not none { fail unexpected(@peek()) }
}

pub fn unexpected(token: Token?) -> Unreadable {
  spelling = match token {
    some(:number(figure)) => figure.text()
    some(:word(word)) => word
    some(:sign(sign)) => "{sign}"
    none => return Unreadable { why: "Something is missing at the end." }
  }

  Unreadable { why: "“{spelling}” is out of place." }
}

fn plain_spelling(text: Str) -> Text {
  var plain = "", last = ' '
  for char in text.chars {
    if char == '½' and plain.trim().bytes.last() is some('0'..='9') {
      fail Unreadable { why: "½ after a number could be read two ways. Write 1.5 or 1 * ½." }
    }

    if char == '√' and last is '³' | '⁴' {
      fail Unreadable {
        why: "“{last}√” could be read two ways. Write cbrt(x) or x^(1/4) for a root.",
      }
    }

    if lowered_digits.has(char) and not takes_subscript(last) { fail unexpected(:sign(char)) }

    // A space ends a power, which would otherwise take in the digits that follow it.
    if is_raised(char) != is_raised(last) {
      plain.add(if is_raised(char) { "^" } else { " " })
    }

    plain.add(plain_char(char))
    last = char
  }

  plain
}

fn is_raised(char: Char) -> Bool { char == '⁻' or raised_digits.has(char) }

fn takes_subscript(char: Char) -> Bool {
  unicode.is_letter(char) or lowered_digits.has(char) or char is '_' | '\'' | '′' | '’'
}

const lowered_digits: List<Char> = ['₀', '₁', '₂', '₃', '₄', '₅', '₆', '₇', '₈', '₉']

fn plain_char(char: Char) -> Text {
  // These are most of what's typed, and needn't be looked up.
  if char is ' ' | '.' | '0'..='9' | 'a'..='z' | 'A'..='Z' { return "{char}" }
  if raised_digits.find(char) is some(digit) { return "{digit}" }
  if lowered_digits.find(char) is some(digit) { return "{digit}" }

  match char {
    '−' | '–' | '⁻' => "-"
    '×' | '·' | '⋅' => "*"
    '÷' => "/"
    '[' => "("
    ']' => ")"
    '½' => "(1/2)"
    '√' => " sqrt "
    '′' | '’' => "'"
    '\t' | '\u{a0}' | '\u{2009}' | '\u{202f}' => " "
    // Unicode has separate signs for micro, ohm and ångström, which look just like the letters.
    '\u{b5}' => "μ"
    '\u{2126}' => "Ω"
    '\u{212b}' => "Å"
    '\u{2206}' => "Δ"
    else => "{char}"
  }
}

type Cursor { chars: List<Char>, at: Size = 0 }

fn Cursor.peek(self, ahead: Size = 0) -> Char? { @chars.get(@at + ahead) }

fn Cursor.take_while(edit self, belongs: fn(Char) -> Bool) -> Text {
  var taken = ""
  while @peek() is some(char) and belongs(char) {
    taken.push_char(char)
    @at += 1
  }

  taken
}

fn Cursor.token(edit self, first: Char) -> Token {
  if first.is_digit() or (first == '.' and @peek(ahead: 1) is some('0'..='9')) {
    return :number(@number())
  }

  if starts_word(first) {
    return :word(@take_while(char => starts_word(char) or char is '0'..='9' | '_' | '\''))
  }

  if first == ',' {
    fail Unreadable { why: "A comma could be read two ways. Write 1200 or 1.2 without one." }
  }

  @at += 1
  :sign(first)
}

fn starts_word(char: Char) -> Bool { unicode.is_letter(char) or char is '°' | '%' }

fn Cursor.number(edit self) -> Figure {
  digits = @take_while(char => char is '0'..='9' | '.')
  figure = Figure.read(digits) else fail not_a_number(digits)

  // Without digits after it, the "e" is the start of a word, as in "5eV".
  has_sign = @peek(ahead: 1) is some('+' | '-')
  skipped = if has_sign { 2 } else { 1 }
  if @peek() is not some('e' | 'E') or @peek(ahead: skipped) is not some('0'..='9') {
    return figure
  }

  is_negative = @peek(ahead: 1) == '-'
  @at += skipped
  power = @take_while(char => char.is_digit()).to_int() else fail out_of_range()
  scientific(figure, if is_negative { -power } else { power })
}

// No quantity in physics needs a larger power of ten than this.
const max_power = 200

pub fn scientific(figure: Figure, power: Int) -> Figure {
  if not (-max_power <= power <= max_power) { fail out_of_range() }
  if figure.count() > max_figures { fail not_a_number(figure.text()) }
  figure.times_ten_to(power)
}

fn not_a_number(digits: Str) -> Unreadable {
  Unreadable { why: "“{digits}” isn’t a number of up to {max_figures} significant figures." }
}

pub fn out_of_range() -> Unreadable { Unreadable { why: "This power is too large to work with." } }
