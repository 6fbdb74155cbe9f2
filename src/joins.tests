import ./helpers { errors_in_loops }
import ./rules { Problem }

fn problems(calls: Str) -> List<Problem> { errors_in_loops(calls).map(found => found.problem) }

// The depths at which a key separates the subjects.
fn separated_by(key: Str) -> List<Size> {
  found = problems("call p.op() key ({key})")
  [Size(0), 1, 2].filter(depth => not found.has(:same_key_in_scope(depth)))
}

test "a unique field, a position or a uuid identifies from between quoted texts" {
  shape = each(`"a" + _`, `"" + _ + ""`, `"1" + _ + 2 + "z"`, `"a" + ("b" + _) + "c"`)
  for (piece, depths) in [("r.id", 1), ("x.id", 2), ("n", 2), ("m", 3), ("k", 1)] {
    expect separated_by(shape.replace("_", piece)) == [depths - 1]
  }

  expect separated_by(shape.replace("_", "own")) == [0, 1, 2]
  expect separated_by(shape.replace("_", each("r.amount", "r", "x", "x.sku", "1", "true"))) == []
}

test "only a + after a quoted or joined text joins" {
  key = each(
    `r.id + "a"`,
    `1 + r.id`,
    `"a" + (r.id + 1)`,
    `"a" + r.id * 2`,
    `"a" + r.id - 1`,
    `"a" + r.id == "b"`,
    `-"a" + r.id`,
    `2 * "a" + r.id`,
    `(if r.big then "a" else "b") + r.id`,
    `hash("a" + r.id)`,
    `("a" + r.id).id`,
  )
  expect separated_by(key) == []
}

test "a joined text, or a piece of one, may be named, saved or cached first" {
  keep = each("let", "save", "cache")
  expect problems("""
    {keep} start = "a" {keep} id = r.id {keep} first = start + id + ":"
    {keep} last = ":" + m {keep} whole = first + n + last
    call p.op() key (whole)
    """)
    == []
  expect problems("{keep} start = 1 call p.op() key (start + r.id, n, m)")
    == [:same_key_in_scope(0)]
}

test "a position ends at a quoted text with something other than a digit in it" {
  expect separated_by(`"a" + r.id + ":" + n + ":" + m`) == [0, 1, 2]
  expect separated_by(`"a" + n + ":" + m + ":" + r.id`) == [0, 1, 2]
  expect separated_by(`"a" + n + 0 + "" + "1x" + r.id + "v2" + m + "0"`) == [0, 1, 2]

  // The id 1 and position 11 are written as the id 11 and position 1 are.
  expect separated_by(`"a" + r.id + ` + each("n", `"" + n`, `"1" + n`, "1 + n")) == [1]
  expect separated_by(`"a" + r.id + ":" + n + m`) == [0, 2]
}

test "a field can hold any separator, so it hides where another field ends" {
  expect separated_by(`"a" + r.id + ":" + x.id`) == [1]
  expect separated_by(`"a" + r.id + ":" + r.amount`) == []
  expect separated_by(`"a" + r.amount + ":" + r.id`) == []
  expect separated_by(`"a" + x.sku + ":" + x.id`) == []
  expect separated_by(`"a" + x.sku + ":" + n + ":" + x.name`) == []
}

test "what's the same throughout a request can't hide its items" {
  expect separated_by(`r.id, "a" + r.id + x.id + r.payer.bank, "b" + n + y.id`) == [0, 1, 2]
}

test "a uuid needs no separator, but a field on each side could hold a copy of it" {
  expect separated_by(`"a" + k + x.id`) == [0, 1]
  expect separated_by(`"a" + r.id + k + j`) == [0]
  expect separated_by(`"a" + x.sku + own`) == [0, 1, 2]
  expect separated_by(`"a" + x.sku + ":" + own + ":" + x.name`) == []
}

test "a joined key with the clock or an unsaved uuid in it is changeable" {
  drawn = each("now()", "random()", "uuid()", "lookup(1)")
  (start, piece) = each(("", drawn), ("let t = {drawn}", "t"), ("cache t = \"b\" + {drawn}", "t"))
  key = each(`"a" + _ + own`, `"a" + own + _`, `"a" + ("b" + _ * 2) + own`).replace("_", piece)
  expect problems("{start} call p.op() key ({key})") == [:changeable_key]
  expect problems("{start} save whole = {key} call p.op() key (whole)") == []
}

// Names v0 to v`count`, each made from the one before, which `step` calls _.
fn chain(first: Str, step: Str, count: Int) -> Text {
  var text = "let v0 = {first}"
  for at in 0..count { text.add(" let v{at + 1} = {step.replace("_", "v{at}")}") }
  text
}

test "a field identifies from among any number of quoted texts" {
  step = each(`_ + "a"`, `"a" + _`, `"a" + _ + 1`)
  count = each(31, 32, 63, 64, 200)
  expect problems(chain(`"" + r.id`, step, count) + " call p.op() key (v{count}, n, m)") == []
}

test "a text that's doubled again and again is checked, and still hides what it would" {
  (first, found): (Str, List<Problem>) =
    each((`"ab"`, []), (`"a" + r.amount`, [:same_key_in_scope(0)]))
  expect problems(chain(first, "_ + _", 100) + " call p.op() key (v100 + r.id, n, m)") == found
}

test "another field hides the unique one, wherever it stands in a long text" {
  for at in 0..100 {
    key = `"a" + `.repeat(40) + "r.id" + ` + "b"`.repeat(at) + " + r.amount" + ` + "c"`.repeat(40)
    expect separated_by(key) == []
  }
}

fn may_share(one: Str, other: Str) -> Bool {
  (first, second) = each((one, other), (other, one))
  problems("call p.a() key ({first}) call p.b() key ({second})").has(:shared_key(0))
}

test "quoted texts tell two calls apart if they differ from either end" {
  (one, other) = each(
    (`"pay-" + r.id`, `"fee-" + r.id`),
    (`"pay-" + r.id + "-v1"`, `"pay-" + r.id + "-v2"`),
    (`"p" + "" + "ay" + r.id`, `"pa" + 1 + r.id`),
    (`"pay-" + r.id`, `"fee"`),
    (`"pay-" + r.id`, `"pay"`),
    (`"pay-" + r.id`, "7"),
    (`"pay-" + r.id`, "n"),
    (`"pay" + 1`, `"pay12"`),
    (`"é" + r.id`, `"ê" + r.id`),
  )
  expect not may_share(one, other)
}

test "two calls may share a key if a field could make up the difference" {
  (one, other) = each(
    (`"pay-" + r.id`, `"pay-" + r.id`),
    (`"pay-" + r.id`, `"pay-fee-" + r.id`),
    (`"pay-" + r.id`, `"pay-" + r.id + "-fee"`),
    (`"a" + r.id + "-v2"`, `"a" + r.id + "-fee-v2"`),
    (`"a" + r.id + ":pay:" + x.id`, `"a" + r.id + ":fee:" + x.id`),
    (`"pay-" + r.id`, `"pay-7"`),
    (`"pay-" + r.id`, `"pay-"`),
    (`"pay-" + r.id`, "r.id"),
    (`"pay-" + r.id`, "hash(r)"),
    (`"pay" + 1`, `"pay1"`),
    (`"1" + r.id`, "12"),
    (`"1" + r.id`, "n"),
  )
  expect may_share(one, other)
}

test "texts are compared beyond a position, which can be any digits" {
  for (one, other) in [
    (`":pay:" + n`, `":fee:" + n`),
    (`":1:" + n + ":" + m`, `":2:" + m + ":" + n`),
    (`":a" + n`, `":b0"`),
    (`":" + n`, `":total"`),
  ] {
    expect not may_share(`"a" + r.id + ` + one, `"a" + r.id + ` + other)
  }

  expect not may_share(`"a" + n + "-pay" + r.id`, `"a" + m + "-fee" + r.id`)
  for (one, other) in [
    (`":" + n`, `":" + m`),
    (`":" + n`, `":0"`),
    (`":1" + n`, `":" + n + 2`),
    (`"1" + n`, `"2" + n`),
    (`":" + n`, `":tax:" + n`),
  ] {
    expect may_share(`"a" + r.id + ` + one, `"a" + r.id + ` + other)
  }
}

// Every text of 1s and 2s, up to a size.
fn digit_texts(max_size: Int) -> List<Text> {
  empty: List<Text> = [""]
  if max_size == 0 { return empty }
  shorter = digit_texts(max_size - 1)
  empty + shorter.map(text => "1{text}") + shorter.map(text => "2{text}")
}

// Some digits as they're written in a key, and what they can come to.
data Run { source: Text, texts: Set<Text> }

// A position of five digits can match any of these runs that a longer one can.
fn short_runs() -> List<Run> {
  var runs = digit_texts(3).map(text => Run { source: "\"{text}\"", texts: Set.of([text]) })
  for before in digit_texts(2) {
    for after in digit_texts(2) {
      texts = Set.of(digit_texts(5)[1..].map(position => "{before}{position}{after}"))
      runs.push(Run { source: "\"{before}\" + n + \"{after}\"", texts })
    }
  }

  runs
}

test "two calls whose digits have clear ends get an error just when those digits can be equal" {
  set_time_limit(120s)
  shape = each(`"a" + r.id + ":leg" + _`, `"s:" + _ + ":" + r.id`, `"" + _`)
  runs = short_runs()
  var misjudged = List<Text>()
  for one in runs {
    for other in runs {
      (first, second) = (shape.replace("_", one.source), shape.replace("_", other.source))
      calls = "call p.a() key ({first}) call p.b() key ({second})"
      can_be_equal = one.texts.has_any(other.texts)
      if problems(calls).has(:shared_key(0)) != can_be_equal { misjudged.push(calls) }
    }
  }

  expect misjudged == []
}

test "texts are compared at a uuid and beyond it" {
  expect not may_share(`"a" + k + r.id`, `"a" + j + r.id`)
  expect not may_share(`"a" + k + "-pay" + r.id`, `"a" + k + "-fee" + r.id`)
  expect not may_share(`"a" + k`, each(`"a" + k + "-fee"`, `"aa" + k`, "k", "j"))
  expect may_share(`"" + k`, "k")
  expect may_share(`"a" + k`, `"a" + r.id`)
  expect may_share(`"a" + r.id`, "k")
  expect may_share(`"a" + k + r.id`, `"ab" + j + r.id`)
}

test "what's left out of a long text can't tell two calls apart" {
  start = `"a" + `.repeat(each(10, 31, 32, 33, 70))
  end = ` + "c"`.repeat(70)
  expect may_share(start + `"bb"` + end, start + `"b" + "b"` + end)
}

test "a text is told from a uuid if it can't have eight hex digits at each end" {
  for text in [`"pay-" + r.id`, `"fee-" + r.id`, `"1234567-" + r.id`, `"" + r.id + "-v2"`] {
    expect not may_share(text, "k")
  }

  expect not may_share(`"pay-" + k`, `"pay-fee-" + r.id`)
  for text in [`"Fee" + r.id`, `"12345678-" + r.id`, `"" + r.id + "-12345678"`, `"" + n + r.id`] {
    expect may_share(text, "k")
  }
}

test "the eight hex digits at a uuid's end are compared across a text's pieces" {
  for text in [`"fee" + "-" + r.id`, `"123" + "" + 4567 + "-" + r.id`, `"" + r.id + "-v" + 2`] {
    expect not may_share(text, "k")
  }

  for text in [`"f" + "ee" + r.id`, `"1234" + 5678 + "-" + r.id`, `"1" + n + "-" + r.id`] {
    expect may_share(text, "k")
  }
}

test "a label is never a uuid, even if it's all hex digits and in pieces" {
  label = each(`"deadbeef"`, `"dead" + "beef"`, `"f" + "ee"`, `"a" + `.repeat(100) + "1")
  expect not may_share(label, "k")
  expect may_share(`"" + `.repeat(40) + "r.id" + ` + ""`.repeat(40), "k")
}

test "a label is told from a position unless it's all digits, in one piece or several" {
  for label in [`"total"`, `"to" + "tal"`, `"1a1"`, `""`] { expect not may_share(label, "n") }
  for label in [`"12"`, `"1" + 2`, "12"] { expect may_share(label, "n") }
}

test "a position is taken to be any digits, even with a leading 0" {
  expect may_share(`"a" + r.id + ":leg1" + n`, `"a" + r.id + ":leg10" + n`)
}

test "a uuid that's joined to an empty text isn't told from a label of hex digits" {
  expect may_share(`"" + k`, each(`"fee"`, `"f" + "ee"`))
}
