// Works the whole solution again with the givens of past drafts. This finds a result that was left
// behind when the steps above it were brought up to date, as the back of the book often is.
import ./attempt { Attempt, attempts_at, slipped }
import ./blame { each_stems_from }
import ./line { Line }

// The givens that differ from today's, by their positions.
type Draft = Map<Size, Attempt>

spec fn slips_in_place(draft: Draft) -> Bool {
  every at, value in draft {
    every slip in value.slips { slip.line == at }
  }
}

const max_drafts = 48

// Returns, for each line, its values in the past drafts that affect it.
pub fn past_values(lines: [Line]) -> List<List<Attempt>> {
  claim result.size == lines.size and each_stems_from(result, lines)

  var found = List.filled(lines.size, List<Attempt>())
  for draft in past_drafts(lines) {
    for at, values in rework(lines, draft) {
      if values is [value] and not value.slips.is_empty() and not found[at].has(value) {
        found[at].push(value)
      }
    }
  }

  found
}

// Nothing says which earlier values went together, so mixtures are tried, with the fewest changes
// first. The draft in which every given has its previous value is always among them.
fn past_drafts(lines: [Line]) -> List<Draft> {
  claim every draft in result { slips_in_place(draft) }

  var drafts: List<Draft> = [Draft()], previous = Draft()
  for at, line in lines {
    invariant slips_in_place(previous) and every draft in drafts { slips_in_place(draft) }

    values = as_typed(line, at) + line.earlier.map(value => slipped(:outdated, at, value))
    previous[at] = values.last() else continue
    mixtures = drafts.flat_map(draft => values.map(value => changed(draft, at, value)))
    prove every draft in mixtures { slips_in_place(draft) }
    drafts += mixtures
    drafts.sort_by(draft => draft.size)
    drafts.truncate(max_drafts)
  }

  (drafts + [previous]).filter(draft => draft.size > 0)
}

// A past draft may well have had a given that isn't the book's value, just as it's typed today.
fn as_typed(line: Line, at: Size) -> List<Attempt> {
  if line.is_held() and line.shown is some(shown) {
    [slipped(:as_displayed, at, shown)]
  } else {
    []
  }
}

fn changed(take draft: Draft, at: Size, value: Attempt) -> Draft {
  claim if slips_in_place(old draft) and value.slips is [slip] and slip.line == at {
    slips_in_place(result)
  }

  draft[at] = value
  draft
}

// Each line gets one value, or none if it can't be worked out.
fn rework(lines: [Line], draft: Draft) -> List<List<Attempt>> {
  proved require slips_in_place(draft)
  claim result.size == lines.size and each_stems_from(result, lines)

  var values = List<List<Attempt>>()
  for at, line in lines {
    var worked = attempts_at(line, values, _ => (0, 0))
    if line.role == :given and line.exact is some(quantity) {
      worked = [draft.get(at) else Attempt { quantity }]
    }

    values.push(worked)
  }

  values
}
