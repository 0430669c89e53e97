// Reads a formula the way that a physicist writes one, where a space multiplies.
import ./dimension { Dimension }
import ./figure { Figure }
import ./symbol { Symbol }
import ./tokens { Tokens, Unreadable, unexpected }

pub type Function = sqrt | cbrt | abs | sin | cos | tan | asin | acos | atan | exp | ln | log

pub type Operator = plus | minus | times | over

// A `zero` is never read from text. It's a bare zero that has been given the unit that it needs.
pub type Formula =
  | number(Figure)
  | zero(Figure, Dimension)
  | degrees(Figure)
  | pi
  | symbol(Symbol)
  | negative(Formula)
  | binary(Operator, Formula, Formula)
  | power(Formula, Formula)
  | call(Function, Formula)

// Each level is drawn as a view inside a view, and a few hundred overflow a browser's stack.
const max_levels = 50

pub fn Formula.read(text: Str) -> Formula {
  var input = Tokens(text.replace("**", "^"))
  formula = read_sum(edit input)
  input.finish()
  if formula.levels() > max_levels {
    fail Unreadable { why: "This has too many parts for one step, so split it up." }
  }

  formula
}

fn Formula.levels(self) -> Int {
  match self {
    :number(_) | :zero(_, _) | :degrees(_) | :pi | :symbol(_) => 0
    :negative(inner) | :call(_, inner) => 1 + inner.levels()
    :binary(_, left, right) | :power(left, right) => 1 + max(left.levels(), right.levels())
  }
}

fn read_sum(edit input: Tokens) -> Formula fails Unreadable {
  var sum = read_product(edit input)
  loop {
    operator: Operator = if input.eat('+') {
      :plus
    } else if input.eat('-') {
      :minus
    } else {
      return sum
    }

    sum = :binary(operator, sum, read_product(edit input))
  }
}

fn read_product(edit input: Tokens) -> Formula fails Unreadable {
  var product = read_signed(edit input)

  // Half of all readers take "a / 2 g" for a/(2 g), and the rest for (a/2) g, so it's refused.
  // Everyone agrees on "1/2 m".
  var is_ambiguous = false
  loop {
    if input.eat('/') {
      divisor = read_signed(edit input)
      is_ambiguous = not (is_numeral(product) and is_numeral(divisor))
      product = :binary(:over, product, divisor)
    } else if input.eat('*') {
      is_ambiguous = false
      product = :binary(:times, product, read_signed(edit input))
    } else if input.peek() is some(:word(_) | :sign('(')) {
      if is_ambiguous {
        fail Unreadable { why: "Use brackets to show what’s below the line, as in a / (2 g)." }
      }

      product = :binary(:times, product, read_power(edit input))
    } else {
      return product
    }
  }
}

fn is_numeral(formula: Formula) -> Bool { formula is :number(_) | :negative(:number(_)) }

fn read_signed(edit input: Tokens) -> Formula fails Unreadable {
  if input.eat('-') { :negative(read_signed(edit input)) } else { read_power(edit input) }
}

fn read_power(edit input: Tokens) -> Formula fails Unreadable {
  base = read_atom(edit input)
  if input.eat('^') { :power(base, read_signed(edit input)) } else { base }
}

fn read_atom(edit input: Tokens) -> Formula fails Unreadable {
  match input.pop() {
    some(:number(figure)) => if input.eat_all([:word("°")]) {
      :degrees(figure)
    } else {
      :number(figure)
    }
    some(:word(word)) => read_named(edit input, word)
    some(:sign('(')) => read_bracketed(edit input)
    other => fail unexpected(other)
  }
}

fn read_named(edit input: Tokens, word: Str) -> Formula fails Unreadable {
  if Function.from_name(word.replace("arc", "a")) is some(function) {
    if not input.eat('(') {
      fail Unreadable { why: "Put brackets straight after {word}, as in {word}(x)." }
    }

    return :call(function, read_bracketed(edit input))
  }

  if Symbol(word) == symbol.pi { :pi } else { :symbol(Symbol(word)) }
}

fn read_bracketed(edit input: Tokens) -> Formula fails Unreadable {
  inner = read_sum(edit input)
  input.close_bracket()
  inner
}

pub spec fn Formula.mentions(self, symbol: Symbol) -> Bool {
  match self {
    :number(_) | :zero(_, _) | :degrees(_) | :pi => false
    :symbol(name) => name == symbol
    :negative(inner) | :call(_, inner) => inner.mentions(symbol)
    :binary(_, left, right) | :power(left, right) => left.mentions(symbol) or right.mentions(symbol)
  }
}

// Returns each symbol once, in the order in which they first appear.
pub fn Formula.symbols(self) -> List<Symbol> {
  claim every name: Symbol { result.has(name) == @mentions(name) }

  match self {
    :number(_) | :zero(_, _) | :degrees(_) | :pi => []
    :symbol(name) => [name]
    :negative(inner) | :call(_, inner) => inner.symbols()
    :binary(_, left, right) | :power(left, right) => {
      first = left.symbols()
      first + right.symbols().filter(name => not first.has(name))
    }
  }
}

// Whether it has a bare zero of that dimension. One that hasn't been given any is a pure number.
pub fn Formula.has_zero_of(self, sought: Dimension) -> Bool {
  match self {
    :number(figure) => figure.digits == 0 and sought.is_pure_number()
    :zero(_, dimension) => dimension.matches(sought)
    :degrees(_) | :pi | :symbol(_) => false
    :negative(inner) | :call(_, inner) => inner.has_zero_of(sought)
    :binary(_, left, right) | :power(left, right) =>
      left.has_zero_of(sought) or right.has_zero_of(sought)
  }
}

// Gives its bare zeros these dimensions, from left to right, and takes each from the queue. A pure
// number stays as it was read, so that it's still an exact exponent.
pub fn Formula.with_zeros(self, edit dimensions: Deque<Dimension>) -> Formula {
  claim result.is_reading_of(self)

  if dimensions.is_empty() { return self }

  match self {
    :number(figure) if figure.digits == 0 => {
      dimension = dimensions.pop_front() else panic("the queue isn't empty")
      if dimension.is_pure_number() { self } else { :zero(figure, dimension) }
    }
    :number(_) | :zero(_, _) | :degrees(_) | :pi | :symbol(_) => self
    :negative(inner) => :negative(inner.with_zeros(edit dimensions))
    :call(function, inner) => :call(function, inner.with_zeros(edit dimensions))
    :binary(operator, left, right) =>
      :binary(operator, left.with_zeros(edit dimensions), right.with_zeros(edit dimensions))
    :power(base, exponent) =>
      :power(base.with_zeros(edit dimensions), exponent.with_zeros(edit dimensions))
  }
}

// It's the written formula, except that some of its bare zeros may have been given units.
pub spec fn Formula.is_reading_of(self, written: Formula) -> Bool {
  identical(self, written) or match (self, written) {
    (:zero(figure, _), :number(typed)) => typed.digits == 0 and identical(figure, typed)
    (:negative(a), :negative(b)) => a.is_reading_of(b)
    (:call(f, a), :call(g, b)) => f == g and a.is_reading_of(b)
    (:binary(f, a, c), :binary(g, b, d)) => f == g and a.is_reading_of(b) and c.is_reading_of(d)
    (:power(a, c), :power(b, d)) => a.is_reading_of(b) and c.is_reading_of(d)
    else => false
  }
}
