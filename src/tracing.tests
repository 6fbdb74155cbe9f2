import ./helpers { flow_of, flow_of_file }

// Says whether `x` is stable at the end of the body.
fn is_x_stable(body: Str) -> Bool {
  traced = flow_of(body + "\ncall p.op(x)")
  call = traced.calls.last() else panic("a call was added")
  traced.graph.is_stable(call.arguments[0])
}

fn refusal(body: Str) -> Text {
  _ = flow_of(body) catch e { return "{e.place.line}:{e.place.column}: {e.message}" }
  "accepted"
}

test "what's computed from the request and constants is stable" {
  expect is_x_stable(`let x = if r.a.b > 1.5 then hash(r, "a") else -size(r.items)`)
}

test "an outside value is changeable, however it's used, until it's saved" {
  outside = each("now()", "random()", "uuid()", `lookup("rates", r.id)`)
  use = each("_", "r.a + _", "not _", "(_).field", "max(1, _)", "if _ then 1 else 2")
  value = use.replace("_", outside)
  expect not is_x_stable("let x = {value}")
  expect not is_x_stable("cache x = {value}")
  expect not is_x_stable("let x = {value} cache x")
  expect is_x_stable("save x = {value}")
  expect is_x_stable("let x = {value} save x")
  expect is_x_stable("save x = {value} cache x")
}

test "a partner's answer is changeable until it's saved" {
  expect not is_x_stable(`let x = call bank.quote() key ("q", r.id)`)
  expect is_x_stable(`save x = call bank.quote() key ("q", r.id)`)
}

test "a save doesn't reach back to earlier uses, or out of its block" {
  expect not is_x_stable(`let t = now() let x = t + 1 save t`)
  expect not is_x_stable(`let x = now() if r.a { save x }`)
  expect not is_x_stable(`let x = now() for item in r.items { save x }`)
}

test "an item is as stable as its list, and a position is always stable" {
  traced = flow_of(`for i, a in r.items { for j, b in lookup("b") { call p.op(i, a, j, b) } }`)
  expect traced.calls[0].arguments.map(id => traced.graph.is_stable(id))
    == [true, true, true, false]
}

test "a name has one value, and ends with its block" {
  expect refusal("let a = 1\nsave a = 2") == "3:6: `a` already has a value, from line 2"
  expect refusal("let a = a") == "2:9: nothing is named `a` here"
  expect refusal("save a") == "2:6: nothing is named `a` here"
  expect refusal("let a = lookup(b)") == "2:16: nothing is named `b` here"
  expect refusal("if r \{ let a = 1 \}\nreturn a") == "3:8: nothing is named `a` here"
  expect refusal("for a in r \{\}\nreturn a") == "3:8: nothing is named `a` here"
  expect refusal(`if r { let a = 1 } else { let a = 2 } let a = 3`) == "accepted"
}

test "handlers have different names, and don't see each other's values" {
  expect refusal("\} handler h(r) \{") == "2:11: there's already a handler `h`, at t.flow:1"
  expect refusal("\} handler g(s) \{ return r") == "2:25: nothing is named `r` here"
}

test "code that can never run is refused" {
  expect refusal("return 1\ncall p.op()") == "3:1: this can never run, because of a `return`"
  expect refusal("if r \{ return \} else \{ return \}\ncall p.op()")
    == "3:1: this can never run, because of a `return`"
  expect refusal(`for a in r { return } call p.op()`) == "accepted"
}

test "an if-then-else can follow an operator, like any other value" {
  expect refusal("let total = r.amount + if r.express then 5 else 0") == "accepted"
  expect refusal("let late = not if r.express then true else false") == "accepted"
}

test "if a call names its answer, each of its blocks must be certain to return" {
  (failure, other) = each(("refusal", "timeout"), ("timeout", "refusal"))
  call = "{each("let", "save", "cache")} a = call p.op()"
  for body in ["", "call p.b()", `if r { return }`, `for x in r { return }`] {
    block = "on {failure} \{ {body} \}"
    for blocks in ["\n{block}", "on {other} \{ return \}\n{block}"] {
      expect refusal("{call} {blocks}")
        == "3:1: this block must be certain to return, since `a` has no value after it"
    }

    expect refusal("call p.op() {block}") == "accepted"
  }

  for body in ["return", `if r { return } else { call p.b() return 1 }`] {
    expect refusal("{call} on {failure} \{ {body} \} return a") == "accepted"
  }
}

test "a failure block can't use its call's answer, however deep" {
  start = "save a = call p.op() on {each("refusal", "timeout")} \{"
  for before in ["", `let b = call p.b() on refusal { return }`] {
    expect refusal("{start} {before}\nreturn a.id \}")
      == "3:8: `a` has no value here, since its call failed"
  }

  expect refusal("{start} if r \{\nsave a \} return \}")
    == "3:6: `a` has no value here, since its call failed"
  expect refusal("{start}\nlet a = 1 return \}") == "3:5: `a` already has a value, from line 2"
}

test "a failure block sees earlier answers, and its own names end with it" {
  expect refusal(`save a = call p.a() on timeout { return } call p.b() on refusal { return a }`)
    == "accepted"
  expect refusal(`call p.a() on refusal { let b = 1 } on timeout { return b }`)
    == "2:57: nothing is named `b` here"
  expect not is_x_stable(`let x = now() call p.a() on refusal { save x }`)
}

test "only a refusal is ever stable, and only with its partner's declaration and a stable key" {
  (declared, failure) = (each("p", "q", "op"), each("refusal", "timeout"))
  (key, is_key_stable) = each(
    ("", false),
    ("key (r.id)", true),
    ("key (saved)", true),
    ("key (r.id, cached)", false),
    ("key (now(), r.id)", false),
  )
  text = """
    partner other keeps refusals partner {declared} keeps refusals
    handler h(r) \{
      save saved = uuid()
      cache cached = uuid()
      {each("let", "save")} a = call p.op({each("r", "now()")}) {key} on {failure} \{ return \}
    \}
    """
  traced = flow_of_file(text)
  expect traced.graph.is_stable(traced.decisions[0].value)
    == (failure == "refusal" and declared == "p" and is_key_stable)
}

test "a partner that keeps refusals may still answer a retry differently" {
  text = `partner p keeps refusals handler h(r) { let a = call p.op() key (r) call p.use(a) }`
  traced = flow_of_file(text)
  expect not traced.graph.is_stable(traced.calls[1].arguments[0])
}
