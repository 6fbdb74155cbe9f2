test "an identity separates its own depth, and a uuid those outside it too" {
  key: List<Role> = [:label("a"), :subject(0), :identity(1), :unknown]
  expect [0, 1, 2].map(depth => tells_apart(key, depth)) == [false, true, false]
  expect [0, 1, 2].map(depth => tells_apart([:fresh(7, 1)], depth)) == [true, true, false]
}
