import ./helpers { flow_of }

// Describes what each decision guards, in the order they're written. `A` and `B` stand for calls.
fn guarded(body: Str) -> Text {
  traced = flow_of(body.replace("A", "call p.a()").replace("B", "call p.b()"))
  var described = List<Text>()
  for decision in traced.decisions {
    guard = decision.guard else {
      described.push("nothing")
      continue
    }

    otherwise = guard.otherwise.map(other => " else {traced.calls[other].operation}") else ""
    described.push("{traced.calls[guard.call].operation} if {guard.outcome}{otherwise}")
  }

  described.join(", ")
}

test "a condition guards the calls inside it" {
  expect guarded(`if r { A } B`) == "a if true"
  expect guarded(`if r {} else { A }`) == "a if false"
  expect guarded(`if r { A } else { B }`) == "a if true else b"
  expect guarded(`if r {} else if r { A }`) == "a if false, a if true"
  expect guarded(`A if r { save x = now() } B`) == "nothing"
}

test "a condition that can return guards the calls after it" {
  expect guarded(`if r { return } A`) == "a if false"
  expect guarded(`if r { A return } B`) == "a if true else b"
  expect guarded(`if r { if r { return } } A`) == "a if false, a if false"
  expect guarded(`if r { if r { return } } else { if r { return } } A`)
    == "a if true, a if false, a if false"
}

test "a return doesn't guard calls that it can't come before" {
  expect guarded(`A if r { return }`) == "nothing"
  expect guarded(`if r { if r { return } } else { A }`) == "a if false, nothing"
  expect guarded(`if r { if r { return } return } A`) == "a if false, nothing"
  expect guarded(`if r { if r { return } else { return } } A`) == "a if false, nothing"
}

test "a list guards its body, and what a return in there would skip" {
  expect guarded(`for x in r { A }`) == "a if true"
  expect guarded(`for x in r { save x } A`) == "nothing"
  expect guarded(`for x in r { if x { return } } A`) == "a if false, a if false"
}

test "a return in a loop guards the calls for later items" {
  expect guarded(`for x in r { A if x { return } }`) == "a if true, a if false"
  expect guarded(`for x in r { A for y in x { if y { return } } }`)
    == "a if true, a if false, a if false"
  expect guarded(`for x in r { A if x { return } return }`) == "a if true, nothing"
}

test "failure blocks guard what an if and an else if would, whichever is written first" {
  bodies: List<Text> = ["", "A", "return", "B return", `if r { return }`, `for y in r { A }`]
  (late, refused) = (each(bodies), each(bodies))
  around = each("_", "_ B", `for x in r { _ }`, `if r { _ return } B`)
  for (blocks, branch) in [
    ("on timeout \{ {late} \}", "if r \{ {late} \}"),
    ("on refusal \{ {refused} \}", "if r \{ {refused} \}"),
    (
      "on timeout \{ {late} \} on refusal \{ {refused} \}",
      "if r \{ {late} \} else if r \{ {refused} \}",
    ),
  ] {
    expect guarded(around.replace("_", "call p.c() {blocks}"))
      == guarded(around.replace("_", "call p.c() {branch}"))
  }

  // Only the order of the decisions differs.
  swapped = "call p.c() on refusal \{ {refused} \} on timeout \{ {late} \}"
  branch = "call p.c() if r \{ {late} \} else if r \{ {refused} \}"
  expect guarded(around.replace("_", swapped)).split_text(", ").list().sorted()
    == guarded(around.replace("_", branch)).split_text(", ").list().sorted()
}
