// One given, step or answer, after it has been read and worked out at full precision.
import ./agreement { agrees }
import ./book { Standing }
import ./conversion { Conversion }
import ./dimension { Dimension }
import ./evaluate { Fault }
import ./formula { Formula }
import ./measurement { Measurement }
import ./problem { Id, Role }
import ./quantity { Quantity }
import ./reading { read_measurement }
import ./restating { in_si, restate }
import ./settling { is_temperature, settle_zero }
import ./symbol { Symbol }

pub type Field = symbol | formula | value

// What stops a line from being compared with its true value. A line is `blocked` if it uses one
// that has no value, and `too_fine` if it displays figures that are lost in its value's noise. A
// `bare_temperature` is a zero with no unit, in a given's value or a step's formula.
pub type Trouble =
  | blank(Field)
  | unreadable(Field, Text)
  | fault(Fault)
  | converted_by_hand(Conversion)
  | bare_temperature(Field)
  | too_fine
  | blocked

// A symbol in a formula, and the position of the line that gives its value.
pub data Input { symbol: Symbol, line: Size }

// The dimensions that the solution needs for the bare zeros in a given's value or a step's formula,
// from left to right. A line `is_open` if nothing in the solution decides its own dimension.
// If its units don't fit, `clashing` has the zeros whose units that comes from.
pub data Need {
  zeros: List<Dimension> = [],
  is_open: Bool = false,
  clashing: List<ChosenUnit> = [],
}

// The unit of a bare zero on the line at one position, which the line at another decided.
pub data ChosenUnit { line: Size, dimension: Dimension, decider: Size }

pub data Line {
  key id: Id,
  role: Role,
  // What a sentence calls it, such as "step 2".
  name: Text,
  symbol: Symbol? = none,
  formula: Formula? = none,
  inputs: List<Input> = [],
  need: Need = Need {},
  // This comes from the givens and formulas alone, and never from a displayed result.
  exact: Quantity? = none,
  shown: Measurement? = none,
  standing: Standing = :uncovered,
  // A given's values in past drafts.
  earlier: List<Measurement> = [],
  // The significant figures of the least precise given behind it, or none if they're all exact.
  figures: Int? = none,
  trouble: Trouble? = none,
}

pub fn Line.is_right(self) -> Bool {
  (none, some(shown), some(exact)) = (@trouble, @shown, @exact) else return false
  if @role == :given { not @is_held() } else { agrees(shown, exact) }
}

pub fn Line.is_held(self) -> Bool { @standing is :held(_) }

pub fn Line.is_held_to(self, row: Id) -> Bool { @standing is :held(first) and first.row.id == row }

// What the line displays, or the book's value if it's held to one.
pub fn Line.taken_as(self) -> Measurement? {
  if @standing is :held(first) { first.value } else { @shown }
}

// Whether it's a temperature written in °C or °F. A difference has no zero, so it doesn't count.
pub fn Line.is_on_a_scale(self) -> Bool { @shown is some(shown) and shown.unit.zero != 0.0 }

// How many figures to expect where the author hasn't said.
pub fn Line.usual_figures(self) -> Int { max(@figures else 3, 2) }

// Reads a value as it would be taken on this line.
pub fn Line.read_value(self, text: Str) -> Measurement {
  claim if succeeds and result.is_bare_zero() { not is_temperature(result.unit.dimension, @symbol) }

  needed = if @role == :given { @need.zeros.first() } else { @exact?.dimension }
  written = settle_zero(read_measurement(text, @symbol), needed, @symbol)
  figures = if @role == :given { 2 } else { @usual_figures() }
  Measurement { ..written, figure: written.figure.read_to(figures) }
}

pub fn Line.symbol_text(self) -> Text { @symbol?.text() else "?" }

// How many figures a corrected result gets: the author's own choice, unless that's too few.
pub fn Line.fair_figures(self) -> Int { max(@shown?.figure.count() else 0, @usual_figures()) }

// Returns the exact value, rounded to be printed in the author's unit. A zero that could have any
// unit is printed with none.
pub fn Line.true_value(self, figures: Int) -> Measurement? {
  exact = try @exact
  if @shown is some(shown) {
    restate(shown, exact, figures)
  } else if @need.is_open and exact.value == 0.0 {
    in_si(Quantity { ..exact, dimension: Dimension() }, figures)
  } else {
    in_si(exact, figures)
  }
}
