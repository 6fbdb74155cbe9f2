import ./helpers { flow_of }

fn problems(body: Str) -> List<Problem> { errors(flow_of(body)).map(found => found.problem) }

test "a call needs a key" {
  expect problems(`call bank.pay(r.amount)`) == [:no_key]
  expect problems(`call bank.pay(r.amount) key (r.id)`) == []
}

test "a key from the clock or randomness has to be saved durably, before the call" {
  drawn = each("now()", "random()", "uuid()")
  call = "call bank.pay() key (r.id, k)"
  expect problems("let k = {drawn} {call}") == [:changeable_key]
  expect problems("let k = {drawn} {call} save k") == [:changeable_key]
  expect problems("cache k = {drawn} {call}") == [:changeable_key]
  expect problems("let k = {drawn} save k {call}") == []
  expect problems("save k = {drawn} {call}") == []
}

test "saving a call's answer doesn't make up for its key" {
  expect problems(`save receipt = call bank.pay() key (uuid())`) == [:changeable_key]
}

test "a changeable condition or list is an error only if it guards a call" {
  call = `call bank.pay() key (r.id)`
  expect problems("if now() < r.deadline \{ {call} \}") == [:changeable_guard(0)]
  expect problems("if lookup(r.id) \{ return \} {call}") == [:changeable_guard(0)]
  expect problems("for x in lookup(1) \{ return \} {call}") == [:changeable_guard(0)]
  expect problems("{call} if now() > r.deadline \{ return \}") == []
  expect problems("save t = now() if t < r.deadline \{ {call} \}") == []
}
