// Finds how an author came by a wrong result, by redoing the solution with the usual slips.
import ./attempt { Attempt, Doubt, attempts_at, likeliest_first, readings, slipped }
import ./cause { Slip, compare }
import ./line { Line }
import ./measurement { Measurement }
import ./report { Finding }

// A slip can hide in the digits that a step doesn't display, and show some steps later. This many
// of those are followed from each step.
const max_hidden = 10

pub type Tracer {
  // For each line so far, the values that the author may have carried on from it.
  in_hand: List<List<Attempt>> = [],
  wrong_lines: Set<Size> = Set(),
  // The line whose result each slip first changed.
  first_seen: Map<Slip, Size> = Map(),
}

pub fn Tracer.new() -> Tracer { Tracer {} }

// Call this for every line, in order. `past` has the line's values in past drafts.
pub fn Tracer.follow(edit self, line: Line, past: [Attempt]) -> Finding {
  at = @in_hand.size
  attempts = attempts_at(line, @in_hand, slips => @doubt(slips))
  suspects = likeliest_first(attempts + past, slips => @doubt(slips))
  finding = if line.is_right() { Finding { cause: :unexplained } } else { @explain(line, suspects) }

  if not line.is_right() { @wrong_lines.add(at) }
  if finding.cause is :slips(slips, _) {
    for slip in slips { @first_seen[slip] = at }
  }

  @in_hand.push(carried_from(line, at, attempts))
  finding
}

fn carried_from(line: Line, at: Size, attempts: [Attempt]) -> List<Attempt> {
  exact = line.exact else return []
  hidden = hidden_in(line, attempts)
  outdated = line.earlier.map(value => slipped(:outdated, at, value))
  readings(line, at)
    + (if line.role == :given { outdated } else { hidden + [Attempt { quantity: exact }] })
}

// Returns the first few attempts whose slips don't show in what the line displays.
fn hidden_in(line: Line, attempts: [Attempt]) -> List<Attempt> {
  if line.shown is not none and not line.is_right() { return [] }

  var hidden = List<Attempt>()
  for attempt in attempts {
    if hidden.size == max_hidden { break }
    if not attempt.slips.is_empty() and (line.shown?.states(attempt.quantity) else true) {
      hidden.push(attempt)
    }
  }

  hidden
}

// Returns the line that has already been reported for this slip, if there is one.
fn Tracer.reported_at(self, slip: Slip) -> Size? {
  if @wrong_lines.has(slip.line) { slip.line } else { @first_seen.get(slip) }
}

// An explanation that needs no new slip beats any that does. After that, the author most likely
// copied what's on the page.
fn Tracer.doubt(self, slips: [Slip]) -> Doubt {
  new = slips.sum(slip => if @reported_at(slip) is none { slip.kind.doubt } else { 0 })
  (new, slips.sum(slip => if slip.kind == :as_displayed { -1 } else { slip.kind.doubt }))
}

fn Tracer.explain(self, line: Line, attempts: [Attempt]) -> Finding {
  if line.trouble is some(trouble) {
    return Finding { cause: :trouble(trouble), inherited: @held_up_by(line, attempts) }
  }

  (some(shown), some(exact)) =
    (line.shown, line.exact) else panic("a line lacks a value for no reason")
  found = find_match(attempts, shown, slip => @wrong_lines.has(slip.line))
    else return Finding { cause: compare(shown, exact) }
  new = found.slips.filter(slip => @reported_at(slip) is none)
  inherited = found.slips.filter_map(slip => @reported_at(slip))
  if new.is_empty() { return Finding { cause: compare(shown, exact), inherited } }
  Finding { cause: :slips(new, is_compounded: not inherited.is_empty()) }
}

// A wrong result's hidden digits are unknown, so it was tried at both ends of its range. Whatever
// lies between the outcomes follows from it.
fn find_match(attempts: [Attempt], shown: Measurement, is_wrong: fn(Slip) -> Bool) -> Attempt? {
  var below = Set<List<Slip>>(), above = Set<List<Slip>>()
  (target, last_digit) = (shown.quantity(), shown.last_digit())
  for attempt in attempts {
    // Most attempts aren't even close, and the exact comparison takes longer.
    is_close = (attempt.quantity.value - target.value).abs() <= last_digit
    if is_close and shown.states(attempt.quantity) { return attempt }
    if attempt.slips.any(is_wrong) and attempt.quantity.dimension.matches(target.dimension) {
      if attempt.quantity.value < target.value {
        below.add(attempt.slips)
      } else {
        above.add(attempt.slips)
      }

      if below.has(attempt.slips) and above.has(attempt.slips) { return attempt }
    }
  }

  none
}

// Returns the lines that keep this one from being worked out. A formula that only fails once an
// earlier mistake is put right may well be sound, so it waits for that too.
fn Tracer.held_up_by(self, line: Line, attempts: [Attempt]) -> List<Size> {
  match line.trouble {
    some(:blocked) => line.inputs.map(input => input.line).filter(at => @in_hand[at].is_empty())
    some(:fault(_)) if not attempts.is_empty() =>
      attempts[0].slips.filter_map(slip => @reported_at(slip))
    else => []
  }
}
