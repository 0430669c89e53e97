// The values that an author could plausibly have had in hand for a line.
import ./cause { Slip, SlipKind }
import ./evaluate { Scope, evaluate }
import ./line { Input, Line }
import ./measurement { Measurement }
import ./quantity { Quantity }
import ./unit_names { Unit, degree }

// A value, and the slips that lead to it.
pub data Attempt { quantity: Quantity, slips: List<Slip> = [] }

// How unlikely some slips are. The first number counts for more than the second.
pub type Penalty = (Int, Int)

// Which attempt to use for each of a formula's inputs, and the sum of their penalties.
type Choice { picks: List<Size> = [], penalty: Penalty = (0, 0) }

// The ways to choose multiply with each symbol, so only the likeliest are followed.
const max_choices = 200

// Works out the line with each choice of inputs, and returns the likeliest attempts first.
// `in_hand` has the attempts for each earlier line, starting with what that line displays.
pub fn attempts_at(
  line: Line,
  in_hand: [List<Attempt>],
  penalty: fn([Slip]) -> Penalty,
) -> List<Attempt> {
  claim every attempt in result {
    every slip in attempt.slips { comes_in(slip, line, in_hand) }
  }

  formula = line.formula else return []
  var attempts = List<Attempt>()
  for choice in choices(line, in_hand, penalty) {
    var scope = Scope(), slips = List<Slip>()
    for index, input in line.inputs {
      picked = in_hand[input.line][choice.picks[index]]
      scope[input.symbol] = picked.quantity
      slips += picked.slips.filter(slip => not slips.has(slip))
    }

    quantity = evaluate(formula, scope) catch _ { continue }
    attempts.push(Attempt { quantity, slips })
  }

  likeliest_first(attempts, penalty)
}

// Whether the slip is in one of the values that the line could have used.
pub spec fn comes_in(slip: Slip, line: Line, in_hand: [List<Attempt>]) -> Bool {
  any input in line.inputs {
    input.line < in_hand.size and any option in in_hand[input.line] { option.slips.has(slip) }
  }
}

// This finds each penalty once, where a sort's key would be found at every comparison.
pub fn likeliest_first(attempts: [Attempt], penalty: fn([Slip]) -> Penalty) -> List<Attempt> {
  claim every ranked in result {
    any attempt in attempts { identical(ranked, attempt) }
  }

  ranks = List.filled_by(attempts.size, at => (penalty(attempts[at].slips), at))
  ranks.sorted().map(((_, at)) => attempts[at])
}

fn choices(line: Line, in_hand: [List<Attempt>], penalty: fn([Slip]) -> Penalty) -> List<Choice> {
  var likeliest: List<Choice> = [Choice {}]
  for input in line.inputs {
    penalties = in_hand[input.line].map(option => penalty(option.slips))
    likeliest = likeliest.flat_map(
      choice => List.filled_by(penalties.size, pick => choice.then(pick, penalties[pick]))
    )

    // The first choice copies every displayed result. That's a single habit, so it's kept however
    // many slips it takes.
    if likeliest.size > max_choices {
      likeliest[1..].sort_by(choice => choice.penalty)
      likeliest.truncate(max_choices)
    }
  }

  likeliest
}

fn Choice.then(self, pick: Size, penalty: Penalty) -> Choice {
  Choice { picks: @picks + [pick], penalty: (@penalty.0 + penalty.0, @penalty.1 + penalty.1) }
}

// Returns what could be read off the line at this position, rightly or wrongly. The first is
// exactly what it displays.
pub fn readings(line: Line, at: Size) -> List<Attempt> {
  claim every attempt in result {
    every slip in attempt.slips { slip.line == at }
  }

  shown = line.shown else return []
  displayed = if line.role == :given and not line.is_held() {
    Attempt { quantity: shown.quantity() }
  } else {
    slipped(:as_displayed, at, shown)
  }

  if line.is_right() { return [displayed] + misuses(shown, at) }

  // To misuse a wrong result is to copy it and then to slip again.
  compounded =
    misuses(shown, at).map(misuse => Attempt { ..misuse, slips: displayed.slips + misuse.slips })

  // A given has no hidden digits, so it means just what it says.
  if line.role == :given { return [displayed] + compounded }
  [displayed] + meanings(line, at, displayed) + compounded
}

// A wrong result stands for anything that rounds to it, and its unit may be only a misprint.
fn meanings(line: Line, at: Size, displayed: Attempt) -> List<Attempt> {
  (some(shown), some(exact)) = (line.shown, line.exact) else return []
  (low, high) = shown.figure.bounds()
  var found: List<Attempt> =
    [low, high].map(number => Attempt { ..displayed, quantity: shown.quantity_of(number) })
  if not shown.unit.dimension.matches(exact.dimension) {
    relabeled = Quantity { ..displayed.quantity, dimension: exact.dimension }
    found.push(Attempt { ..displayed, quantity: relabeled })
  }

  // A degree sign may be missing, or the number may be right in SI. That reading has a slip of its
  // own, so that what lies between it and the others isn't taken to follow.
  if shown.label.is_empty() or shown.figure.is_rounding_of(exact.value) {
    slip = Slip { kind: :as_displayed, line: at, used: "{shown.figure.text()} in another unit" }
    found.push(Attempt { quantity: bare_number(shown).1, slips: [slip] })
  }

  found
}

fn misuses(shown: Measurement, at: Size) -> List<Attempt> {
  var found = List<Attempt>()
  for count in [3, 2] {
    shorter = Measurement { ..shown, figure: shown.figure.with_count(count) }
    if shorter.figure.value() != shown.figure.value() {
      found.push(slipped(:shortened, at, shorter))
    }
  }

  (kind, quantity) = bare_number(shown)
  if quantity.value != shown.quantity().value {
    found.push(Attempt { quantity, slips: [Slip { kind, line: at, used: shown.figure.text() }] })
  }

  found
}

// The bare number goes into a formula: 72 for 72 km/h, or 35 for 35° with a calculator in radians.
fn bare_number(shown: Measurement) -> (SlipKind, Quantity) {
  (kind, factor) = if shown.label.is_empty() {
    (SlipKind.taken_as_degrees, degree)
  } else {
    (SlipKind.unconverted, 1.0)
  }

  unit = Unit { size: factor, dimension: shown.unit.dimension }
  (kind, Measurement { ..shown, unit }.quantity())
}

pub fn slipped(kind: SlipKind, at: Size, used: Measurement) -> Attempt {
  claim result.slips is [slip] and slip.line == at

  Attempt { quantity: used.quantity(), slips: [Slip { kind, line: at, used: used.text() }] }
}
