import ./helpers { flow_of }
import ./rules { Problem }

// The calls are inside two loops. `k` and `j` are uuids for the request, and `own` is one for `y`.
fn problems(calls: Str) -> List<Problem> {
  traced = flow_of("""
    save k = uuid() save j = uuid()
    for n, x in r.items unique id \{ for m, y in x.parts unique id \{
      save own = uuid()
      {calls}
    \} \}
    """)
  rules.errors(traced).map(found => found.problem)
}

// The depths at which a key separates the subjects.
fn separated_by(key: Str) -> List<Size> {
  found = problems("call p.op() key ({key})")
  [Size(0), 1, 2].filter(depth => not found.has(:same_key_in_scope(depth)))
}

test "a unique field, a position or a uuid identifies from between quoted texts" {
  shape = each(`"a" + _`, `"" + _ + ""`, `"1" + _ + 2 + "z"`, `"a" + ("b" + _) + "c"`)
  for (piece, depths) in [("r.id", 1), ("x.id", 2), ("n", 2), ("m", 3), ("k", 1)] {
    expect separated_by(shape.replace("_", piece)) == [depths - 1]
  }

  expect separated_by(shape.replace("_", "own")) == [0, 1, 2]
  expect separated_by(shape.replace("_", each("r.amount", "r", "x", "x.sku", "1", "true"))) == []
}

test "only a + after a quoted or joined text joins" {
  key = each(
    `r.id + "a"`,
    `1 + r.id`,
    `"a" + (r.id + 1)`,
    `"a" + r.id * 2`,
    `"a" + r.id - 1`,
    `"a" + r.id == "b"`,
    `-"a" + r.id`,
    `2 * "a" + r.id`,
    `(if r.big then "a" else "b") + r.id`,
    `hash("a" + r.id)`,
    `("a" + r.id).id`,
  )
  expect separated_by(key) == []
}

test "a joined text, or a piece of one, may be named, saved or cached first" {
  keep = each("let", "save", "cache")
  expect problems("""
    {keep} start = "a" {keep} id = r.id {keep} first = start + id + ":"
    {keep} last = ":" + m {keep} whole = first + n + last
    call p.op() key (whole)
    """)
    == []
  expect problems("{keep} start = 1 call p.op() key (start + r.id, n, m)")
    == [:same_key_in_scope(0)]
}

test "a position ends at a quoted text with something other than a digit in it" {
  expect separated_by(`"a" + r.id + ":" + n + ":" + m`) == [0, 1, 2]
  expect separated_by(`"a" + n + ":" + m + ":" + r.id`) == [0, 1, 2]
  expect separated_by(`"a" + n + 0 + "" + "1x" + r.id + "v2" + m + "0"`) == [0, 1, 2]

  // The id 1 and position 11 are written as the id 11 and position 1 are.
  expect separated_by(`"a" + r.id + ` + each("n", `"" + n`, `"1" + n`, "1 + n")) == [1]
  expect separated_by(`"a" + r.id + ":" + n + m`) == [0, 2]
}

test "a field can hold any separator, so it hides where another field ends" {
  expect separated_by(`"a" + r.id + ":" + x.id`) == [1]
  expect separated_by(`"a" + r.id + ":" + r.amount`) == []
  expect separated_by(`"a" + r.amount + ":" + r.id`) == []
  expect separated_by(`"a" + x.sku + ":" + x.id`) == []
  expect separated_by(`"a" + x.sku + ":" + n + ":" + x.name`) == []
}

test "what's the same throughout a request can't hide its items" {
  expect separated_by(`r.id, "a" + r.id + x.id + r.payer.bank, "b" + n + y.id`) == [0, 1, 2]
}

test "a uuid needs no separator, but a field on each side could hold a copy of it" {
  expect separated_by(`"a" + k + x.id`) == [0, 1]
  expect separated_by(`"a" + r.id + k + j`) == [0]
  expect separated_by(`"a" + x.sku + own`) == [0, 1, 2]
  expect separated_by(`"a" + x.sku + ":" + own + ":" + x.name`) == []
}

test "a joined key with the clock or an unsaved uuid in it is changeable" {
  drawn = each("now()", "random()", "uuid()", "lookup(1)")
  (start, piece) = each(("", drawn), ("let t = {drawn}", "t"), ("cache t = \"b\" + {drawn}", "t"))
  key = each(`"a" + _ + own`, `"a" + own + _`, `"a" + ("b" + _ * 2) + own`).replace("_", piece)
  expect problems("{start} call p.op() key ({key})") == [:changeable_key]
  expect problems("{start} save whole = {key} call p.op() key (whole)") == []
}
