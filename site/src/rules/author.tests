// Plays an author who follows a drawn plan. It keeps plain floats, apart from the page's working.
// The lines are x0, x1 and so on, and are all lengths.
import ./figure { Figure }

// A step that adds one earlier line to a multiple of another.
pub type Plan { first: u8, second: u8, factor: u8 }

// The positions of the two lines that the step at this position uses.
fn Plan.inputs(self, at: Int) -> (Int, Int) { (Int(@first) % at, Int(@second) % at) }

fn Plan.sevenths(self) -> Int { 1 + Int(@factor) % 9 }

// Returns every line's value, beginning with the givens'. The author carries on whatever `kept`
// makes of the position and the result of each step.
pub fn worked_with(givens: [F64], plans: [Plan], kept: fn(Int, F64) -> F64) -> List<F64> {
  var values: List<F64> = givens
  for plan in plans {
    at = values.size
    (a, b) = plan.inputs(at)
    values.push(kept(at, values[a] + F64(plan.sevenths()) / 7.0 * values[b]))
  }

  values
}

// The same for an author who makes no slip.
pub fn worked(givens: [F64], plans: [Plan]) -> List<F64> {
  worked_with(givens, plans, (_, value) => value)
}

pub fn displayed(value: F64) -> Figure { Figure.nearest(value, 4) }

// Writes the steps below the givens' rows. `values` has every line's.
pub fn planned_rows(givens: [Text], plans: [Plan], values: [F64]) -> List<Text> {
  var rows: List<Text> = givens
  for plan in plans {
    at = rows.size
    (a, b) = plan.inputs(at)
    rows.push("x{at} = x{a} + {plan.sevenths()}/7 x{b} = {displayed(values[at]).text()} m")
  }

  rows
}

// For each step, whether it is the line at `source` or uses it, however indirectly.
pub fn rests_on(source: Int, given_count: Int, plans: [Plan]) -> List<Bool> {
  var found = List.filled_by(given_count, at => at == source)
  for plan in plans {
    (a, b) = plan.inputs(found.size)
    found.push(found.size == source or found[a] or found[b])
  }

  found[given_count..]
}
