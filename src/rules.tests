import ./helpers { flow_of, flow_of_file }
import ./tracing

fn problems(body: Str) -> List<Problem> { errors(flow_of(body)).map(found => found.problem) }

test "a call needs a key" {
  expect problems(`call bank.pay(r.amount)`) == [:no_key]
  expect problems(`call bank.pay(r.amount) key (r.id)`) == []
}

test "a key from the clock or randomness has to be saved durably, before the call" {
  drawn = each("now()", "random()", "uuid()")
  call = "call bank.pay() key (r.id, k)"
  expect problems("let k = {drawn} {call}") == [:changeable_key]
  expect problems("let k = {drawn} {call} save k") == [:changeable_key]
  expect problems("cache k = {drawn} {call}") == [:changeable_key]
  expect problems("let k = {drawn} save k {call}") == []
  expect problems("save k = {drawn} {call}") == []
}

test "saving a call's answer doesn't make up for its key" {
  expect problems(`save receipt = call bank.pay() key (uuid())`) == [:changeable_key]
}

test "an argument from outside has to be saved durably, before the call" {
  drawn = each("now()", "random()", "uuid()", "lookup(1)", `call fx.quote() key ("quote", r.id)`)
  call = `call bank.pay(a) key ("pay", r.id)`
  expect problems("let a = {drawn} {call}") == [:changeable_arguments]
  expect problems("let a = {drawn} {call} save a") == [:changeable_arguments]
  expect problems("cache a = {drawn} {call}") == [:changeable_arguments]
  expect problems("let a = {drawn} save a {call}") == []
  expect problems("save a = {drawn} {call}") == []
}

test "a call's arguments are its last error, unless its key is missing or changeable" {
  call = "call bank.pay(now(), random())"
  expect problems(call) == [:no_key]
  expect problems("{call} key (r.id, now())") == [:changeable_key]
  expect problems("call a.pay() key (r.id) {call} key (1)")
    == [:same_key_in_scope(0), :shared_key(0), :changeable_arguments]
}

test "a changeable value that reaches no call is no error" {
  expect problems(`let t = now() let answer = call bank.pay(r.amount) key (r.id) return t`) == []
}

test "a changeable condition or list is an error only if it guards a call" {
  call = `call bank.pay() key (r.id)`
  expect problems("if now() < r.deadline \{ {call} \}") == [:changeable_guard(0)]
  expect problems("if lookup(r.id) \{ return \} {call}") == [:changeable_guard(0)]
  expect problems("for x in lookup(1) \{ return \} {call}") == [:changeable_guard(0)]
  expect problems("{call} if now() > r.deadline \{ return \}") == []
  expect problems("save t = now() if t < r.deadline \{ {call} \}") == []
}

test "a position is no key for a list that can change" {
  expect problems(`for n, x in lookup(1) { call bank.pay(x) key (r.id, n) }`)
    == [:changeable_guard(0), :changeable_arguments]
  expect problems(`for n, x in lookup(1) { call bank.pay(x) key (r.id, n) return }`)
    == [:changeable_guard(0), :changeable_arguments]
}

test "a key has to tell requests apart" {
  blind = each(`"pay"`, "r.amount", "r", "r.id.bank", "r.order.id", "r.id % 10", "t", "dice")
  expect problems("save t = now() save dice = random() call bank.pay() key ({blind})")
    == [:same_key_in_scope(0)]
  expect problems(`let order = r save id = order.id call bank.pay() key (id)`) == []
  expect problems(`save k = uuid() call bank.pay() key (k)`) == []
}

test "a key in a loop has to tell items apart" {
  head = `save k = uuid() for n, x in r.items unique code { save own = uuid() `
  blind = each("r.id", "k", "r.id, x", "r.id, x.id", "r.id, x.amount", "r.id, n * 0")
  expect problems(head + "call bank.pay() key ({blind}) \}") == [:same_key_in_scope(1)]
  sound = each("r.id, n", "k, x.code", "own")
  expect problems(head + "call bank.pay() key ({sound}) \}") == []
  expect problems(head + "call bank.pay() key (x.code) \}") == [:same_key_in_scope(0)]
}

test "a uuid from outside a loop is the same for each item, even if it's saved inside" {
  expect problems(`save k = uuid() for x in r.items { save k call bank.pay() key (k) }`)
    == [:same_key_in_scope(1)]
}

test "nested loops each need a part of the key" {
  head = `for i, a in r.items { for j, b in a.splits { call bank.pay() key `
  expect problems(head + `(r.id, i, j) } }`) == []
  expect problems(head + `(r.id, j) } }`) == [:same_key_in_scope(1)]
  expect problems(head + `(r.id, i) } }`) == [:same_key_in_scope(2)]
  expect problems(head + `(r.id, i + j) } }`) == [:same_key_in_scope(1), :same_key_in_scope(2)]
}

fn problems_of_keys(first: Str, second: Str) -> List<Problem> {
  problems("save k = uuid() save j = uuid() call a.pay() key {first} call b.pay() key {second}")
}

test "two calls may not share a key, even to different partners" {
  expect problems_of_keys(`("x", r.id)`, `("x", r.id)`) == [:shared_key(0)]
  expect problems_of_keys(`(k)`, `(k)`) == [:shared_key(0)]
  expect problems_of_keys(`(1, r.id)`, `("1", r.id)`) == [:shared_key(0)]
  expect problems_of_keys(`("x", r.id)`, `(r.kind, r.id)`) == [:shared_key(0)]
  expect problems_of_keys(`("x", r.id)`, `("y", r.id)`) == []
  expect problems_of_keys(`(k)`, `(j)`) == []
  expect problems_of_keys(`(k, 1)`, `(k, 2)`) == []
}

test "two uuids differ, even on one line or at the same place in two files" {
  expect problems_of_keys(`(k, r.id)`, `(j, r.id)`) == []
  text = `handler a(r) { save k = uuid() call p.op() key (k) }`
  first = flow_of_file(text)
  expect errors(tracing.add_file(first, "b.flow", text.replace(" a(", " b("))) == []
}

test "calls on opposite branches may not share a key" {
  expect problems(`if r.a { call a.pay() key (r.id) } else { call a.refund() key (r.id) }`)
    == [:shared_key(0)]
}

test "calls with no key aren't also said to share one" {
  expect problems(`call a.pay() call b.pay()`) == [:no_key, :no_key]
}

test "a call in a failure block is checked like any other, and the later of two is blamed" {
  (first, second) = each(("timeout", "refusal"), ("refusal", "timeout"))
  blocks = "on {first} \{ call b.pay() key (1) \} on {second} \{ call c.pay(now()) key (1) \}"
  found = errors(flow_of("call a.pay() key (r.id, 1) {blocks}"))
  expect found
      .filter(one => one.problem is not :changeable_guard(_))
      .map(one => (one.call, one.problem))
    == [
      (1, :same_key_in_scope(0)),
      (2, :same_key_in_scope(0)),
      (2, :shared_key(1)),
      (2, :changeable_arguments),
    ]
}
