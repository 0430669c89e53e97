// The values that an author could plausibly have had in hand for a line.
import ./cause { Slip, SlipKind }
import ./evaluate { Scope, evaluate }
import ./line { Input, Line }
import ./measurement { Measurement, Quantity }
import ./unit_names { degree }

// A value, and the slips that lead to it.
pub data Attempt { quantity: Quantity, slips: List<Slip> = [] }

// A choice of values for a formula's symbols.
type Choice { scope: Scope = Scope(), slips: List<Slip> = [] }

// The ways to choose multiply with each symbol, so only the likeliest are followed.
const max_choices = 200

// Works out the line with each choice of inputs, and returns the likeliest attempts first.
// `in_hand` has the attempts for each earlier line, starting with what that line displays.
pub fn attempts_at(
  line: Line,
  in_hand: [List<Attempt>],
  doubt: fn([Slip]) -> (Int, Int),
) -> List<Attempt> {
  formula = line.formula else return []
  var attempts = List<Attempt>()
  for choice in choices(line, in_hand, doubt) {
    quantity = evaluate(formula, choice.scope) catch _ { continue }
    attempts.push(Attempt { quantity, slips: choice.slips })
  }

  attempts.sorted_by(attempt => doubt(attempt.slips))
}

fn choices(line: Line, in_hand: [List<Attempt>], doubt: fn([Slip]) -> (Int, Int)) -> List<Choice> {
  var likeliest: List<Choice> = [Choice {}], all_displayed = Choice {}
  for input in line.inputs {
    options = in_hand[input.line]
    all_displayed = all_displayed.with_input(input, options.first() else return [])
    likeliest =
      likeliest.flat_map(choice => options.map(option => choice.with_input(input, option)))
    if likeliest.size > max_choices {
      likeliest.sort_by(choice => doubt(choice.slips))
      likeliest.truncate(max_choices)
    }
  }

  // Copying every displayed result is a single habit, so it's tried however many slips it takes.
  likeliest + [all_displayed]
}

fn Choice.with_input(take self, input: Input, attempt: Attempt) -> Choice {
  @scope[input.symbol] = attempt.quantity
  @slips += attempt.slips.filter(slip => not @slips.has(slip))
  self
}

// Returns what could be read off the line at this position, rightly or wrongly. The first is
// exactly what it displays.
pub fn readings(line: Line, at: Size) -> List<Attempt> {
  shown = line.shown else return []
  displayed = if line.role == :given {
    Attempt { quantity: shown.quantity() }
  } else {
    slipped(:as_displayed, at, shown)
  }

  var found: List<Attempt> = [displayed]
  if not line.is_right() { found.extend(meanings(line, displayed)) }
  for count in [3, 2] {
    shorter = Measurement { ..shown, figure: shown.figure.with_count(count) }
    if shorter.figure.value() != shown.figure.value() {
      found.push(slipped(:shortened, at, shorter))
    }
  }

  if misread_unit(shown, at) is some(attempt) { found.push(attempt) }
  found
}

// A wrong result stands for anything that rounds to it, and its unit may be only a misprint.
fn meanings(line: Line, displayed: Attempt) -> List<Attempt> {
  (some(shown), some(exact)) = (line.shown, line.exact) else return []
  (low, high) = shown.figure.bounds()
  relabeled = Quantity { value: displayed.quantity.value, dimension: exact.dimension }
  [shown.quantity_of(low), shown.quantity_of(high), relabeled].map(quantity => Attempt {
    ..displayed,
    quantity,
  })
}

// The bare number goes into a formula: 72 for 72 km/h, or 35 for 35° with a calculator in radians.
fn misread_unit(shown: Measurement, at: Size) -> Attempt? {
  (kind, factor) = if shown.label.is_empty() {
    (SlipKind.taken_as_degrees, degree)
  } else {
    (SlipKind.unconverted, 1.0)
  }

  quantity = Quantity { value: shown.figure.value() * factor, dimension: shown.unit.dimension }
  if quantity == shown.quantity() { return none }
  Attempt { quantity, slips: [Slip { kind, line: at, used: shown.figure.text() }] }
}

pub fn slipped(kind: SlipKind, at: Size, used: Measurement) -> Attempt {
  Attempt { quantity: used.quantity(), slips: [Slip { kind, line: at, used: used.text() }] }
}
