import ./problem { Answer, Given, Step }
import ./samples { samples }

expect parse(write(samples, "Ada")) == samples.map(sample => Problem { ..sample, author: "Ada" })
expect parse(`{}`) is none
expect parse(`{"problems": [{"givens": [{"id": 1}], "steps": [{"id": 1}]}]}`) is none
expect parse(`{"problems": [{"answers": [{"id": 1, "step": 1000000000}]}]}`) is none

test "whatever is typed comes back from the file unchanged" (
  texts: [Text; 6],
  names_step: Bool,
  is_own: Bool,
) {
  typed = Problem {
    number: texts[0],
    title: texts[1],
    author: "Dr {texts[5]}",
    statement: texts[2],
    givens: [
      Given {
        id: 7,
        symbol: texts[3],
        value: texts[4],
        note: texts[5],
        earlier: texts[..2],
        is_own,
      },
    ],
    steps: [Step { id: 2, note: texts[0], symbol: texts[1], formula: texts[2], shown: texts[3] }],
    answers: [Answer { id: 0, step: if names_step { 2 } else { none }, printed: texts[4] }],
  }

  expect parse(write([typed, Problem {}], "Ada")) == [typed, Problem { author: "Ada" }]
}

test "a problem with no name in the file is by Unknown" {
  file = each(`{"problems": [{}]}`, `{"problems": [{"author": " "}]}`, write([Problem {}], ""))
  expect parse(file) == [Problem { author: "Unknown" }]
}

test "an older file's givens aren't their problem's own" {
  expect parse(`{"problems": [{"givens": [{"id": 1}]}]}`) is some([found])
    and found.givens == [Given { id: 1, is_own: false }]
}
