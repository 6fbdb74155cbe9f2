import ./helpers { flow_of }

// Returns the summary and the details of the body's first error.
fn explained(body: Str) -> List<Text> {
  traced = flow_of(body)
  explanation = finding(traced, rules.errors(traced)[0])
  var lines: List<Text> = [explanation.summary]
  lines + explanation.details.map(line => "{line.label}: {line.text}")
}

test "a changeable key is traced to its cause, with the crash point" {
  body = `
    let started = now()
    let nonce = hash(r.id, started)
    call bank.pay(r.amount) key (r.id, nonce)
    save nonce
    `
  expect explained(body) == [
    "bank.pay could be sent twice, because its key can change on a retry",
    "key: (r.id, nonce)",
    "trace: nonce on line 3 <- started on line 2 <- now() on line 2 reads the clock",
    "note: nonce is saved on line 5, but that's too late",
    "crash: after bank.pay on line 4, once bank has accepted the call, and before the handler replies",
    "retry: makes a different key, so bank acts on the call a second time",
    "fix: save the value from line 2 before it's used, as in `save NAME = now()`",
  ]
}

test "a cache, or a save that the key doesn't go through, is pointed out" {
  expect explained("cache k = uuid()\ncall p.op() key (k)")
    .has("note: k is only cached, and a crash can lose a cache")
  expect explained("let t = now()\nlet k = t\nsave t\ncall p.op() key (r.id, k)")
    .has("note: t is saved on line 4, but this uses it without that save")
}

test "every changeable part is traced" {
  lines = explained("let a = call p.quote() key (r.id)\ncall p.op() key (a.code, r.id, random())")
  expect lines.filter(line => line.starts_with("trace") or line.starts_with("fix")) == [
    "trace: a.code on line 3 <- a on line 2 <- p.quote on line 2 may answer a retry differently",
    "trace: random() on line 3 is random",
    "fix: save the value from line 2 before it's used, as in `save NAME = call p.quote(...)`",
  ]
}

test "every changeable argument is traced" {
  lines = explained(`call p.op(r.payer, now(), r.amount, 1, random()) key (r.id)`)
  expect lines.filter(line => line.starts_with("trace"))
    == ["trace: now() on line 2 reads the clock", "trace: random() on line 2 is random"]
}

test "a long trace is cut short, and still ends at its cause" {
  var body = "let v0 = now()\n"
  for n in 1..=20 { body.add("let v{n} = v{n - 1}\n") }
  expect explained(body + "call p.op() key (r.id, v20)")[2]
    .ends_with("<- v13 on line 15 <- ... <- now() on line 2 reads the clock")
}

test "a changeable condition shows both ways" {
  body = `
    if random() < 0.5 {
      call a.pay() key ("a", r.id)
    } else {
      call b.pay() key ("b", r.id)
    }
    `
  expect explained(body) == [
    "a retry could take a different branch, because `random() < 0.5` can change",
    "trace: random() < 0.5 on line 2 <- random() on line 2 is random",
    "first: finds it true, and goes on to send a.pay",
    "crash: after a.pay on line 3, once a has accepted the call, and before the handler replies",
    "retry: finds it false, and may also send b.pay on line 5",
    "fix: save the value from line 2 before it's used, as in `save NAME = random()`",
  ]
}

test "an early return, and a changeable list, show the call that's at stake" {
  expect explained(`if now() > r.deadline { return "expired" } call a.pay() key (r.id)`)
    .has("retry: finds it true, and may carry on as if a.pay had never been sent")
  lines = explained(`for x in lookup(1) { call a.pay() key (r.id) }`)
  expect lines[0] == "a retry could loop over different items, because `lookup(1)` can change"
  expect lines.has("retry: finds items added, gone or moved, so a.pay may be repeated or skipped")
}

test "a key that repeats in a loop says what to add" {
  expect explained(`for x in r.items unique code { call a.pay() key (r.id) }`) == [
    "a.pay could use one key for different items of the loop on line 2",
    "key: (r.id)",
    "harm: a ignores the later one as a duplicate, even with no crash",
    "fix: add x.code to the key, as a part of its own",
    "note: a new key can repeat a call that's in flight, so let open requests finish first",
  ]
  expect explained(`for n, x in r.items { call a.pay() key (r.id) }`)[3].starts_with("fix: add n ")
  expect explained(`for x in r.items { call a.pay() key (r.id) }`)[3].starts_with("fix: declare")
  expect explained(`call a.pay() key (1)`)[0] == "a.pay could use one key for different requests"
}

test "a shared key names the other call" {
  expect explained("let k = r.id\ncall a.pay() key (k)\ncall b.pay() key (r.id)")[..3]
    == ["b.pay could share its key with a.pay on line 3", "key: (r.id)", "other: (k)"]
}

test "a call with no key, in a loop, is told to tell the items apart too" {
  lines = explained(`for x in r.items unique code { call a.pay(x.amount) }`)
  expect lines.filter(line => line.starts_with("fix")) == [
    "fix: add `key (...)`, with a label for this call and the request's unique field",
    "fix: add x.code to the key, as a part of its own",
  ]
}

test "a failure's error gives its harm just when the first call is inside its block" {
  (pay, other) = (`call a.pay() key ("a", r.id)`, `call b.pay() key ("b", r.id)`)
  harm = "harm: a may act on a.pay even though b.pay was sent"
  for (blocks, is_inside) in [
    (`on timeout { _ }`, true),
    (`on refusal { if r.x {} else { _ } }`, true),
    (`on refusal { return } _`, false),
    (`on timeout {} on refusal { _ }`, false),
    (`on timeout {} on refusal { return } _`, false),
  ] {
    lines = explained("{pay} {blocks.replace("_", other)}")
    expect lines.count(line => line.starts_with("harm")) == if is_inside { 1 } else { 0 }
    expect (lines[lines.size - 2] == harm) == is_inside
  }
}
