test "the clock taints what's made from it, until a checkpoint" {
  var graph = Graph {}
  request = graph.add(:request)
  clock = graph.add(:outside(:clock))
  mixed = graph.add(:derived([request, clock]))
  saved = graph.add(:saved(mixed))
  later = graph.add(:derived([request, saved]))
  expect [request, saved, later].all(id => graph.is_stable(id))
  expect graph.causes[clock] == clock and graph.causes[mixed] == clock
}

test "a checkpoint does nothing for other uses of the value that it saved" {
  var graph = Graph {}
  drawn = graph.add(:outside(:random))
  _ = graph.add(:saved(drawn))
  unsaved = graph.add(:derived([drawn]))
  expect graph.causes[unsaved] == drawn
}

test "a constant is stable" {
  var graph = Graph {}
  constant = graph.add(:derived([]))
  expect graph.is_stable(constant)
}
