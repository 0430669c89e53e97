import ./samples { samples }
import ./submission

test "whatever is typed comes back from the file, in its order" (texts: [Text; 4]) {
  first = BookRow { id: 9, symbol: texts[0], value: texts[1], meaning: texts[2] }
  second = BookRow { id: 9, symbol: texts[3], value: "" }
  expect parse(write([first, second])) == [BookRow { ..first, id: 0 }, BookRow { ..second, id: 1 }]
}

expect parse(write([])) is some([])

test "any other file is refused" {
  expect parse(submission.write(samples, "Ada")) is none
  expect parse(each("", "[]", `{}`, `{"book_values": null}`, `{"book_values": [{}]}`)) is none
  expect parse(`{"book_values": [{"symbol": "g", "value": "9.80 m/s^2"}, {"sym`) is none
  expect submission.parse(write([BookRow { symbol: "g", value: "9.80 m/s^2" }])) is none
}
