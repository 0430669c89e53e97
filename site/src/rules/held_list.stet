// Lists the problems that are held to the book's rows, with what `decide` says of each. The list
// follows every key that's typed in the book, for hundreds of problems, so it takes three
// shortcuts. They're only for speed, and a test compares the list with one that takes none.
import ./book { BookRow, BookValue, standing_in }
import ./equations { has_zero_to_settle }
import ./line { Line }
import ./problem { Id, Problem }
import ./recompute { recompute }
import ./update { Reason, decide, far_givens }

// `value` is the held given's, as it's printed. A problem with no `reason` would be updated.
pub data Listing { key key: Text, heading: Text, value: Text, reason: Reason? }

// A problem, and those of its givens that a book could hold.
pub type Candidate { key: Text, problem: Problem, givens: List<Line> }

// The first shortcut is to read the givens once, which needs no book.
pub fn Candidate.new(key: Str, take problem: Problem) -> Candidate {
  // Only a bare zero needs the steps, for its unit. If they leave that open, it's never held.
  var lines = recompute(Problem { givens: problem.givens })
  if lines.any(line => has_zero_to_settle(line)) { lines = recompute(problem) }

  lines.truncate(problem.givens.size)
  var givens = List<Line>()
  for at, line in take lines {
    if line.trouble is none and not line.need.is_open and not problem.givens[at].is_own {
      givens.push(line)
    }
  }

  Candidate { key, problem, givens }
}

// The second is to list with only the rows that cover some given, and without their meanings. Most
// typing leaves those as they were, and then nothing is listed again.
pub fn rows_in_use(book: [BookValue], candidates: [Candidate]) -> List<BookValue> {
  book
    .filter(known => candidates.any(it => it.has_given_covered_by(known)))
    .map(known => BookValue { ..known, row: BookRow { ..known.row, meaning: "" } })
}

fn Candidate.has_given_covered_by(self, row: BookValue) -> Bool {
  @givens.any(
    it => it.symbol is some(symbol) and it.shown is some(typed) and row.covers(symbol, typed)
  )
}

// Returns the problems that are held to each row, by its id.
pub fn listings_of(candidates: [Candidate], book: [BookValue]) -> Map<Id, List<Listing>> {
  var listings = Map<Id, List<Listing>>()
  for candidate in candidates {
    held = candidate.givens.filter_map(given => held_in(book, given))

    // The third is to try the first of `decide`'s reasons here, since that one needs no full check.
    far = far_givens(held)
    for given in held {
      (:held(first), some(typed)) = (given.standing, given.shown) else panic("it isn't held")
      reason = if far is none {
        decide(candidate.problem, first.row.id, book)?.reason()
      } else {
        far
      }

      listings.get_or_insert(first.row.id, []).push(Listing {
        key: candidate.key,
        heading: candidate.problem.heading(),
        value: typed.text(),
        reason,
      })
    }
  }

  listings
}

// Returns the given with its standing, if the book holds it.
fn held_in(book: [BookValue], given: Line) -> Line? {
  (some(symbol), some(typed)) = (given.symbol, given.shown) else return none
  standing = standing_in(book, symbol, typed, false)
  if standing is :held(_) { Line { ..given, standing } } else { none }
}
