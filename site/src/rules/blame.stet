// Which lines a verdict may point to. None of this ever runs.
import ./attempt { Attempt }
import ./cause { Slip }
import ./line { Line }
import ./report { Entry }
import ./working { feeds }

// No verdict points to a part of the solution that has no bearing on its line.
pub spec fn blames_fairly(entries: [Entry], lines: [Line]) -> Bool {
  every at, entry in entries {
    (every origin in entry.verdict.origins() { accounts_for(entries, lines, origin, at) })
      and if entry.verdict is :mistake(:slips(slips, _)) { are_behind(slips, lines, at) }
  }
}

// The origin feeds the line, or else its mistake was to misuse a line that does.
pub spec fn accounts_for(entries: [Entry], lines: [Line], origin: Int, at: Int) -> Bool {
  0 <= origin < entries.size
    and (feeds(lines, origin, at)
      or (entries[origin].verdict is :mistake(:slips(slips, _))
        and any slip in slips { feeds(lines, slip.line, at) }))
}

pub spec fn are_behind(slips: [Slip], lines: [Line], at: Int) -> Bool {
  every slip in slips { feeds(lines, slip.line, at) }
}

// These attempts at a line only slip on lines that feed it.
pub spec fn stem_from(attempts: [Attempt], lines: [Line], at: Int) -> Bool {
  every attempt in attempts { are_behind(attempt.slips, lines, at) }
}

pub spec fn each_stems_from(in_hand: [List<Attempt>], lines: [Line]) -> Bool {
  every at, attempts in in_hand { stem_from(attempts, lines, at) }
}

// A new line may be blamed on whatever accounts for it, or for a line that feeds it.
pub proof fn blame_is_handed_on(earlier: [Entry], entries: [Entry], lines: [Line]) {
  spec at = earlier.size

  require entries.size == at + 1
    and identical(entries[..at], earlier)
    and blames_fairly(earlier, lines)
  require if entries[at].verdict is :mistake(:slips(slips, _)) { are_behind(slips, lines, at) }
  require every origin in entries[at].verdict.origins() {
    accounts_for(earlier, lines, origin, at) or any source, entry in earlier {
      feeds(lines, source, at) and entry.verdict.origins().has(origin)
    }
  }

  claim blames_fairly(entries, lines)

  prove every first in 0..lines.size {
    every middle in 0..at {
      if feeds(lines, first, middle) and feeds(lines, middle, at) { feeds(lines, first, at) }
    }
  } by {
    feeding_carries_on(lines, first, middle, at)
  }
}

proof fn feeding_carries_on(lines: [Line], first: Int, middle: Int, last: Int) {
  require feeds(lines, first, middle) and feeds(lines, middle, last)
  claim feeds(lines, first, last)
  decreases max(last, 0)

  if middle == last { return }
  prove every input in lines[last].inputs {
    if input.line < last and feeds(lines, middle, input.line) { feeds(lines, first, input.line) }
  } by {
    feeding_carries_on(lines, first, middle, input.line)
  }
}
