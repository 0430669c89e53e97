// Finds how an author came by a wrong result, by redoing the solution with the usual slips.
import ./agreement { agrees }
import ./attempt { Attempt, Penalty, attempts_at, likeliest_first, readings, slipped }
import ./blame { are_behind, each_stems_from, stem_from }
import ./cause { Slip, compare }
import ./line { Line }
import ./measurement { Measurement }
import ./report { Finding }
import ./working { feeds }

// A slip can hide in the digits that a step doesn't display, and show some steps later. This many
// of those are followed from each step.
const max_hidden = 10

pub type Tracer {
  pub readonly lines: ProofOnly<List<Line>>,
  // For each line so far, the values that the author may have carried on from it.
  in_hand: List<List<Attempt>> = [],
  wrong_lines: Set<Size> = Set(),
  held_givens: Set<Size> = Set(),
  // The line whose result each slip first changed.
  first_seen: Map<Slip, Size> = Map(),
}
  claim each_stems_from(@in_hand, @lines)
  claim every at in @wrong_lines { at < @in_hand.size }

pub fn Tracer.new(lines: [Line]) -> Tracer { Tracer { lines: proof_only(lines) } }

pub spec fn Tracer.position(self) -> Int { @in_hand.size }

pub spec fn Tracer.first_saw(self, slip: Slip) -> Size? { @first_seen.get(slip) }

// The source feeds the next line, or is where a slip in a line that does was first seen.
pub spec fn Tracer.may_blame(self, source: Size) -> Bool {
  feeds(@lines, source, @position()) or any slip: Slip {
    @first_saw(slip) == source and feeds(@lines, slip.line, @position())
  }
}

// Call this for every line, in order. `past` has the line's values in past drafts, and `excuses`
// has the held givens that are known to account for it.
pub fn Tracer.follow(edit self, line: Line, past: [Attempt], excuses: [Size]) -> Finding {
  proved require @position() < @lines.size and identical(line, @lines[@position()])
  proved require stem_from(past, @lines, @position())
  proved require every source in excuses { feeds(@lines, source, @position()) }
  spec before = old self
  claim identical(@lines, before.lines) and @position() == before.position() + 1
  claim every source in result.inherited { before.may_blame(source) }
  claim if line.is_held() and not line.is_right() {
    result.cause is :not_the_books and result.inherited.is_empty()
  }

  claim if not line.is_held() and not line.is_right() {
    every source in excuses { result.inherited.has(source) }
  }

  claim if result.cause is :slips(slips, _) {
    are_behind(slips, @lines, before.position())
      and result.inherited.is_empty()
      and line.trouble is none
      and not line.is_right()
  }

  claim every slip: Slip {
    @first_saw(slip) == before.first_saw(slip)
      or (result.cause is :slips(slips, _)
        and slips.has(slip)
        and @first_saw(slip) is some(seen)
        and seen == before.position())
  }

  at = @in_hand.size
  attempts = attempts_at(line, @in_hand, slips => @penalty(slips))
  suspects = likeliest_first(attempts + past, slips => @penalty(slips))
  finding = if line.is_right() {
    Finding { cause: :unexplained }
  } else if line.is_held() {
    Finding { cause: :not_the_books }
  } else if not excuses.is_empty() {
    Finding { cause: :unexplained, inherited: excuses }
  } else {
    @explain(line, suspects)
  }

  if line.is_held() { @held_givens.add(at) }
  if not line.is_right() { @wrong_lines.add(at) }
  if finding.cause is :slips(slips, _) {
    for slip in slips {
      invariant every other: Slip {
        @first_seen.get(other) == before.first_saw(other)
          or (slips.has(other) and @first_seen.get(other) == at)
      }

      @first_seen[slip] = at
    }
  }

  @in_hand.push(carried_from(line, at, attempts))
  finding
}

fn carried_from(line: Line, at: Size, attempts: [Attempt]) -> List<Attempt> {
  claim every carried in result {
    every slip in carried.slips {
      slip.line == at or any attempt in attempts { attempt.slips.has(slip) }
    }
  }

  exact = line.exact else return []
  hidden = hidden_in(line, attempts)
  outdated = line.earlier.map(value => slipped(:outdated, at, value))
  recomputed = Attempt { quantity: exact }
  readings(line, at)
    + if line.is_held() {
      outdated + [recomputed]
    } else if line.role == :given {
      outdated
    } else {
      hidden + [recomputed]
    }
}

// Returns the first few attempts whose slips don't show in what the line displays.
fn hidden_in(line: Line, attempts: [Attempt]) -> List<Attempt> {
  claim every kept in result {
    any attempt in attempts { identical(kept, attempt) }
  }

  if line.shown is not none and not line.is_right() { return [] }

  var hidden = List<Attempt>()
  for attempt in attempts {
    if hidden.size == max_hidden { break }
    if not attempt.slips.is_empty()
        and (line.shown.map(shown => agrees(shown, attempt.quantity)) else true) {
      hidden.push(attempt)
    }
  }

  hidden
}

// Returns the line that has already been reported for this slip, if there is one.
fn Tracer.reported_at(self, slip: Slip) -> Size? {
  if @copies_wrong_line(slip) { slip.line } else { @first_seen.get(slip) }
}

fn Tracer.copies_wrong_line(self, slip: Slip) -> Bool {
  slip.kind == :as_displayed and @wrong_lines.has(slip.line)
}

fn Tracer.copies_wrong_result(self, slip: Slip) -> Bool {
  @copies_wrong_line(slip) and not @held_givens.has(slip.line)
}

// An explanation that needs no new slip beats any that does. After that, the author most likely
// copied what's on the page.
fn Tracer.penalty(self, slips: [Slip]) -> Penalty {
  new = slips.sum(slip => if @reported_at(slip) is none { slip.kind.penalty } else { 0 })
  (new, slips.sum(slip => if slip.kind == :as_displayed { -1 } else { slip.kind.penalty }))
}

fn Tracer.explain(self, line: Line, attempts: [Attempt]) -> Finding {
  proved require @position() < @lines.size and identical(line, @lines[@position()])
  proved require stem_from(attempts, @lines, @position())
  claim every source in result.inherited { @may_blame(source) }
  claim if result.cause is :slips(slips, _) {
    are_behind(slips, @lines, @position()) and result.inherited.is_empty() and line.trouble is none
  }

  // A wrong result is only put down to earlier lines if it fits an attempt with no new slip, and
  // each of those lines was reported for one of that attempt's slips.
  claim if line.trouble is none and not result.inherited.is_empty() {
    line.shown is some(shown) and any attempt in attempts {
      fits(shown, attempt, attempts)
        and (every slip in attempt.slips { @reported_at(slip) is not none })
        and every source in result.inherited {
          any slip in attempt.slips { @reported_at(slip) == source }
        }
    }
  }

  if line.trouble is some(trouble) {
    return Finding { cause: :trouble(trouble), inherited: @held_up_by(line, attempts) }
  }

  (some(shown), some(exact)) =
    (line.shown, line.exact) else panic("a line lacks a value for no reason")
  found = find_match(attempts, shown, slip => @copies_wrong_result(slip))
    else return Finding { cause: compare(shown, exact) }
  new = found.slips.filter(slip => @reported_at(slip) is none)
  inherited = found.slips.filter_map(slip => @reported_at(slip))
  if new.is_empty() { return Finding { cause: compare(shown, exact), inherited } }
  Finding { cause: :slips(new, is_compounded: not inherited.is_empty()) }
}

// The attempt gives the displayed result, or it and another with the same slips lie on either side.
spec fn fits(shown: Measurement, attempt: Attempt, attempts: [Attempt]) -> Bool {
  target = shown.quantity().value
  agrees(shown, attempt.quantity) or any other in attempts {
    other.slips == attempt.slips
      and (other.quantity.value < target) != (attempt.quantity.value < target)
  }
}

// A wrong result's hidden digits are unknown, so it was tried at both ends of its range. Whatever
// lies between the outcomes follows from it.
fn find_match(attempts: [Attempt], shown: Measurement, is_wrong: fn(Slip) -> Bool) -> Attempt? {
  claim if result is some(found) {
    any attempt in attempts { identical(attempt, found) and fits(shown, attempt, attempts) }
  }

  var below = Set<List<Slip>>(), above = Set<List<Slip>>()
  (target, last_digit) = (shown.quantity(), shown.last_digit())
  for attempt in attempts {
    invariant every slips in below {
      any other in attempts { other.slips == slips and other.quantity.value < target.value }
    }

    invariant every slips in above {
      any other in attempts {
        other.slips == slips and not (other.quantity.value < target.value)
      }
    }

    // Most attempts aren't even close, and the exact comparison takes longer.
    is_close = (attempt.quantity.value - target.value).abs() <= last_digit
    if is_close and agrees(shown, attempt.quantity) { return attempt }
    if attempt.slips.any(is_wrong) and attempt.quantity.dimension.matches(target.dimension) {
      if attempt.quantity.value < target.value {
        below.add(attempt.slips)
      } else {
        above.add(attempt.slips)
      }

      if below.has(attempt.slips) and above.has(attempt.slips) { return attempt }
    }
  }

  none
}

// Returns the lines that keep this one from being worked out. A formula that only fails once an
// earlier mistake is put right may well be sound, so it waits for that too.
fn Tracer.held_up_by(self, line: Line, attempts: [Attempt]) -> List<Size> {
  match line.trouble {
    some(:blocked) => line.inputs.map(input => input.line).filter(at => @in_hand[at].is_empty())
    some(:too_fine) => line.inputs.map(input => input.line).filter(at => @wrong_lines.has(at))
    some(:fault(_)) if not attempts.is_empty() =>
      attempts[0].slips.filter_map(slip => @reported_at(slip))
    else => []
  }
}
