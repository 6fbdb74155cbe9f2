import random
import ./helpers { flow_of, flow_of_file }
import ./model { Attempt, Engine }
import ./samples

test "each value, condition, list and key has its class and the reason" {
  traced = flow_of(`
    let started = now()
    save nonce = uuid()
    if started > r.deadline {
      let answer = call bank.pay(r.amount) key ("pay", nonce)
    }
    for row in lookup("rows") {
      call books.post() key (row.id, random())
      call sms.send()
    }
    `)

  expect table_of(traced, traced.handlers[0]).lines() == [
    `     1  stable      request    r`,
    `     2  changeable  value      started                        now() on line 2 reads the clock`,
    `     3  stable      value      nonce                          saved in a checkpoint`,
    `     4  changeable  condition  started > r.deadline           now() on line 2 reads the clock; guards bank.pay`,
    `     5  stable      key        bank.pay ("pay", nonce)`,
    `     5  changeable  value      answer                         bank.pay on line 5 may answer a retry differently`,
    `     7  changeable  list       lookup("rows")                 lookup("rows") on line 7 reads data that others can change; guards books.post`,
    `     7  changeable  value      row                            lookup("rows") on line 7 reads data that others can change`,
    `     8  changeable  key        books.post (row.id, random())  lookup("rows") on line 7 reads data that others can change`,
    `     9  missing     key        sms.send`,
  ]
}

// Runs each handler twice down a random path, and compares what changed with the printed classes.
// Returns how many rows were on those paths.
fn check_classes(seed: Int) -> Int {
  sample = samples.make(seed)
  traced = flow_of_file(sample.text)
  var rng = random.new(seed), checked = 0
  for id, handler in sample.handlers {
    route = List.filled_by(100, _ => rng.chance(0.6))
    var engine = Engine { world: seed, is_coarse: false }
    first = engine.run(handler, Attempt { request: 0, number: 0, route })
    engine.cache.clear()
    retry = engine.run(handler, Attempt { request: 0, number: 1, route })
    for row in table_of(traced, traced.handlers[id]).lines() {
      [line, class, kind, text, ..] = row.words().list() else panic("a row is cut short")
      what = if kind is "request" | "value" { text } else { kind }
      at = first.seen.find_where(seen => "{seen.line}" == line and seen.what == what) else continue
      (once, again) = (first.seen[at].contents, retry.seen[at].contents)
      found = if once.is_empty() {
        "missing"
      } else if once == again {
        "stable"
      } else {
        "changeable"
      }

      if class != found { panic("{row} is {found} in:\n{sample.text}") }
      checked += 1
    }
  }

  checked
}

test "what's printed as stable is the same on a retry, and what's printed as changeable isn't" {
  expect List.filled_by(2000, check_classes).sum() > 10_000
}

test "for any seed, each printed class is true of a retry" (seed: u32) { _ = check_classes(seed) }
