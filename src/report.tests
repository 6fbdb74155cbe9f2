import ./helpers { flow_of, flow_of_file }

test "a changeable argument under a stable key is an error" {
  body = `
    let rate = lookup("rate")
    call bank.pay(r.amount * rate) key (r.id)
    `
  report = check(flow_of(body), lists_values: false)
  expect not report.is_safe
  expect report.text().lines() == [
    "t.flow:1: handler h is NOT safe to retry",
    "",
    "t.flow:3:1: error: a retry could send bank.pay with other arguments, under the same key",
    `  trace: r.amount * rate on line 3 <- rate on line 2 <- lookup("rate") on line 2 reads data that others can change`,
    "  crash: after bank.pay on line 3, once bank has accepted the call, and before the handler replies",
    "  retry: is ignored as a duplicate, and goes on with values that bank didn't use",
    "  fix:   save the value from line 2 before it's used, as in `save NAME = lookup(\"rate\")`",
  ]
}

// This starts from the text, since the parser could lose an argument as well as the rules.
test "one changeable argument is found wherever it stands" {
  count = each(1, 2, 3, 4, 5, 100)
  for at in 0..count {
    arguments = List.filled_by(count, n => if n == at { "now()" } else { "r.amount" }).join(", ")
    report = check(flow_of("call p.op({arguments}) key (r.id)"), lists_values: false)
    expect not report.is_safe
    expect report.text().lines()[2..4] == [
      "t.flow:2:1: error: a retry could send p.op with other arguments, under the same key",
      "  trace: now() on line 2 reads the clock",
    ]
  }
}

test "findings come in the order of their lines, and a changeable key hides its arguments" {
  body = `
    call a.pay(now()) key (r.id)
    if random() > 0.5 {
      call b.pay(now()) key (r.id, now())
    }
    `
  report = check(flow_of(body), lists_values: false)
  expect not report.is_safe
  expect report.text().lines().filter(line => line.starts_with("t.flow")).map(line => line[..19])
    == ["t.flow:1: handler h", "t.flow:2:1: error: ", "t.flow:3:1: error: ", "t.flow:4:3: error: "]
}

test "each handler gets its own verdict, whichever kind of error its neighbor has" {
  mistake = each(
    `call p.op()`,
    `call p.op() key ("b", r.id, now())`,
    `if now() { return } call p.op() key ("b", r.id)`,
    `call p.op(now()) key ("b", r.id)`,
    `call p.op() key ("b")`,
    `call p.op() key ("b", r.id) call p.op() key ("b", r.id)`,
  )
  text = """
    handler a(r unique id) \{ call p.op(r.amount) key ("a", r.id) return now() \}
    handler b(r unique id) \{ {mistake} \}
    handler c(r) \{\}
    """
  report = check(flow_of_file(text), lists_values: false)
  expect not report.is_safe
  expect report.sections.map(section => section.cut('\n').0) == [
    "t.flow:1: handler a is safe to retry",
    "t.flow:2: handler b is NOT safe to retry",
    "t.flow:3: handler c is safe to retry",
  ]
}

const examples = embed "../examples/"

test "a damaged example is refused or reported, and never panics" {
  for (_, contents) in examples {
    for at in 0..contents.size {
      for patch in ["", "\n", `"`, `{`, `}`, "(", ")", ".", "#", "é", " return ", " now() "] {
        text = concat([contents[..at], patch, contents[at + 1..]]).utf8_lossy()
        traced = flow_of_file(text) catch mistake {
          expect 1 <= mistake.place.line <= text.count("\n") + 1
          continue
        }

        report = check(traced, lists_values: true)
        expect report.is_safe == not report.text().contains("is NOT safe to retry")
      }
    }
  }
}
