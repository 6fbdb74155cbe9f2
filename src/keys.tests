fn on_line(line: Int) -> Origin { Origin { handler: 0, place: Place { line, column: 1 } } }

test "an identity separates its own depth, and a uuid those outside it too" {
  key: List<Role> = [:label("a"), :subject(0), :identity(1), :unknown]
  expect [0, 1, 2].map(depth => identifies(key, depth)) == [false, true, false]
  expect [0, 1, 2].map(depth => identifies([:fresh(on_line(7), 1)], depth)) == [true, true, false]
}

test "keys differ in their size, or in a label or a uuid at the same position" {
  expect not may_match([:unknown], [:unknown, :unknown])
  expect not may_match([:unknown, :label("a")], [:unknown, :label("b")])
  expect not may_match([:fresh(on_line(1), 0)], [:fresh(on_line(2), 0)])
  expect not may_match([:fresh(on_line(1), 0)], [:label("a")])
  expect may_match([:label("a"), :identity(0)], [:identity(0), :label("b")])
  expect may_match([:fresh(on_line(1), 0)], [:fresh(on_line(1), 0)])
  expect may_match([:fresh(on_line(1), 0)], [:identity(0)])
}
