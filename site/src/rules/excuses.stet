// Finds the results that would be right if it weren't for the book. The search in trace.stet only
// follows so many possibilities, so these aren't left to it.
import ./line { Line }
import ./problem { Problem }
import ./recompute { recompute }
import ./working { feeds }

// Returns, for each line that's right with the givens as they're typed, the held givens that feed
// it. `lines` were worked out with the book.
pub fn excuses_for(problem: Problem, lines: [Line]) -> List<List<Size>> {
  claim result.size == lines.size
  claim every at, sources in result {
    every source: Size {
      sources.has(source)
        == (is_held_behind(lines, source, at)
          and recompute(problem)[at].is_right()
          and is_excusable(lines[at]))
    }
  }

  behind = held_behind(lines)
  if not lines.any(line => line.is_held()) { return behind }

  typed = recompute(problem)
  List.filled_by(lines.size, at => if typed[at].is_right() and is_excusable(lines[at]) {
    behind[at]
  } else {
    []
  })
}

fn is_excusable(line: Line) -> Bool {
  match line.trouble {
    // The offset is a mistake whatever its step displays, and whichever values it uses.
    some(:converted_by_hand(:offset)) => false

    // A factor is only refused for a wrong result, and here it's the book that made it wrong.
    some(:converted_by_hand(:factor)) => true

    // A blocked line waits on its inputs.
    some(:blocked) => false
    else => true
  }
}

// Returns, for each line, the held givens that feed it.
fn held_behind(lines: [Line]) -> List<List<Size>> {
  claim result.size == lines.size
  claim every at, sources in result {
    every source: Size { sources.has(source) == is_held_behind(lines, source, at) }
  }

  var held = List<Size>(), behind = List<List<Size>>()
  for at, line in lines {
    invariant behind.size == at and every source: Size {
      held.has(source) == (source < at and lines[source].is_held())
    }

    invariant every done, sources in behind {
      every source: Size { sources.has(source) == is_held_behind(lines, source, done) }
    }

    if line.is_held() { held.push(at) }
    behind.push(
      held.filter(
        source => source == at or line.inputs.any(input => behind[input.line].has(source))
      )
    )
  }

  behind
}

spec fn is_held_behind(lines: [Line], source: Size, at: Int) -> Bool {
  feeds(lines, source, at) and lines[source].is_held()
}
