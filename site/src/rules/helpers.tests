import ./problem { Answer, Given, Problem, Step }

// Builds a problem from rows such as "d = 5 m was 4 m", "v = d / t = 2.5 m/s" and "2.5 m/s", which
// are a given, a step and an answer.
pub fn problem_of(rows: [Str]) -> Problem {
  var built = Problem {}
  for row in rows {
    id = built.new_id()
    match row.split('=').list().map(part => part.trim()) {
      [printed] => built.answers.push(Answer { id, printed })
      [symbol, values] => {
        (value, before) = values.cut_text(" was ")
        earlier: List<Text> = if before is some(text) { [text] } else { [] }
        built.givens.push(Given { id, symbol, value, earlier })
      }
      [symbol, formula, shown] => built.steps.push(Step { id, symbol, formula, shown })
      else => panic("a row has too many parts")
    }
  }

  built
}
