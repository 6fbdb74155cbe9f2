fn lone(piece: Piece) -> Part { Part.of(:other(piece)) }

fn label(text: Text) -> Part { Part.of(:quoted(Frozen.of(text))) }

fn uuid_on(line: Int, depth: Size = 0) -> Part {
  lone(:uuid(Origin { handler: 0, place: Place { line, column: 1 } }, depth))
}

test "a unique field identifies at its own depth, and a uuid at those outside it too" {
  key: List<Part> = [label("a"), Part.of(:subject(0)), lone(:unique(1)), lone(:anything)]
  expect [0, 1, 2].map(depth => identifies(key, depth)) == [false, true, false]
  expect [0, 1, 2].map(depth => identifies([uuid_on(7, depth: 1)], depth)) == [true, true, false]
}

test "keys differ in their size, or in a label or a uuid at the same position" {
  expect not may_match([lone(:anything)], [lone(:anything), lone(:anything)])
  expect not may_match([lone(:anything), label("a")], [lone(:anything), label("b")])
  expect not may_match([uuid_on(1)], [uuid_on(2)])
  expect not may_match([uuid_on(1)], [label("a")])
  expect may_match([label("a"), lone(:unique(0))], [lone(:unique(0)), label("b")])
  expect may_match([uuid_on(1)], [uuid_on(1)])
  expect may_match([uuid_on(1)], [lone(:unique(0))])
}
