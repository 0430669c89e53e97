test "problems sort as they do in a book" {
  numbers: List<Text> = ["3.9", "3.9b", "3.14", "14.6", ""]
  expect numbers.reversed().sorted_by(number => Problem { number }.book_order()) == numbers
}

test "a removed step's id isn't reused while an answer names it" {
  expect Problem { answers: [Answer { id: 1, step: 2 }] }.new_id() == 3
}

test "a value that's changed back is no longer an earlier one" {
  expect Given { id: 1, value: "2 m", earlier: ["2 m", "3 m"] }.former_values() == ["3 m"]
}
