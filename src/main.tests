// These tests run the real main on a simulated machine. Those here are about its command line, its
// files and its exit codes. Those about what it reports are in command/, by subject.
import server/scenarios { CommandResult, run_command, start_command, write_file }

const safe = `
  handler pay(order unique id) {
    call bank.debit(order.amount) key ("debit", order.id)
  }
  `

const examples = embed "../examples/"

fn with_tool(scene: fn()) {
  scenarios.run(main, autostart: false, files: [("safe.flow", safe)], scene)
}

// Runs the command once. The files that it names hold these texts, in order.
pub fn retrycheck(arguments: Str, texts: [Str]) -> CommandResult {
  names = arguments.words().filter(word => not word.starts_with("-"))
  var ended: CommandResult? = none
  with_tool(() => {
    for at, name in names { write_file(name, texts[at]) }
    ended = run_command(arguments)
  })

  ended else panic("the command never ran")
}

test "a safe handler exits with 0, and its values are classified" with scenarios {
  stdout = """
    safe.flow:1: handler pay is safe to retry
         1  stable      request    order
         2  stable      key        bank.debit ("debit", order.id)

    """
  expect retrycheck("safe.flow", [safe]) == CommandResult { stdout }
}

test "one unsafe handler exits with 1, and --quiet leaves out the values" with scenarios {
  sms = `handler notify(r) { call sms.send(r.phone) }`
  stdout = """
    safe.flow:1: handler pay is safe to retry

    sms.flow:1: handler notify is NOT safe to retry

    sms.flow:1:21: error: sms.send could be sent twice, because it has no key
      crash: after sms.send on line 1, once sms has accepted the call, and before the handler replies
      retry: sends it again, and sms can't tell that it's a duplicate
      fix:   add `key (...)`, with a label for this call and the request's unique field

    """
  expect retrycheck("--quiet safe.flow sms.flow", [safe, sms])
    == CommandResult { exit_code: 1, stdout }
}

test "a key that's shared across files makes both handlers unsafe" with scenarios {
  checked = retrycheck("-q safe.flow twin.flow", [safe, safe.replace("pay", "charge")])
  expect checked.exit_code == 1
  expect checked.stdout.lines().filter(line => line.contains(".flow")) == [
    "safe.flow:1: handler pay is NOT safe to retry",
    "safe.flow:2:3: error: bank.debit could share its key with bank.debit in handler charge, at twin.flow:2",
    "twin.flow:1: handler charge is NOT safe to retry",
    "twin.flow:2:3: error: bank.debit could share its key with bank.debit in handler pay, at safe.flow:2",
  ]
}

test "keys that are joined into one text are accepted, even for a fallback" with scenarios {
  text = `
    partner pix keeps refusals

    handler pay(order unique id) {
      call pix.send(order.payee, order.amount) key ("pay-" + order.id) on refusal {
        call ted.send(order.payee, order.amount) key ("ted-" + order.id)
      }
      call ledger.fee(order.fee) key ("fee-" + order.id)
    }
    `
  stdout = """
    pay.flow:3: handler pay is safe to retry
         3  stable      request    order
         4  stable      key        pix.send ("pay-" + order.id)
         4  stable      condition  pix.send is refused             guards ted.send
         5  stable      key        ted.send ("ted-" + order.id)
         7  stable      key        ledger.fee ("fee-" + order.id)

    """
  expect retrycheck("pay.flow", [text]) == CommandResult { stdout }
}

test "a joined key may be made from values that are named, saved or cached" with scenarios {
  text = `
    handler refund(order unique id) {
      let prefix = "refund-"
      cache id = order.id
      let ref = prefix + id
      save note = "note-" + uuid()
      call pix.refund(order.amount) key (ref)
      call sms.send(order.payer) key (note)
    }
    `
  stdout = """
    refund.flow:1: handler refund is safe to retry
         1  stable      request    order
         2  stable      value      prefix
         3  stable      value      id
         4  stable      value      ref
         5  stable      value      note              saved in a checkpoint
         6  stable      key        pix.refund (ref)
         7  stable      key        sms.send (note)

    """
  expect retrycheck("refund.flow", [text]) == CommandResult { stdout }
}

test "a payroll's key may be joined from the run's id and a position" with scenarios {
  text = `
    handler payroll(run unique id) {
      for n, line in run.lines unique id {
        call pix.send(line.payee, line.amount) key ("salary:" + run.id + ":" + n)
        call sms.send(line.payee) key ("told:" + run.id, line.id)
      }
    }
    `
  stdout = """
    payroll.flow:1: handler payroll is safe to retry
         1  stable      request    run
         2  stable      list       run.lines                                guards pix.send
         2  stable      value      n
         2  stable      value      line
         3  stable      key        pix.send ("salary:" + run.id + ":" + n)
         4  stable      key        sms.send ("told:" + run.id, line.id)

    """
  expect retrycheck("payroll.flow", [text]) == CommandResult { stdout }
}

test "joined keys are compared across files, and with keys that are in parts" with scenarios {
  charge = `
    handler charge(order unique id) {
      call card.charge(order.amount) key ("charge-" + order.id + "-v2")
      call mail.send(order.payer) key ("receipt", order.id)
    }
    `
  cancel = `
    handler cancel(order unique ref) {
      call card.void(order.amount) key ("void-" + order.ref)
    }
    `
  stdout = """
    charge.flow:1: handler charge is safe to retry

    cancel.flow:1: handler cancel is safe to retry

    """
  expect retrycheck("-q charge.flow cancel.flow", [charge, cancel]) == CommandResult { stdout }
}

test "a joined key with an unsaved uuid can change on a retry" with scenarios {
  text = `
    handler refund(order unique id) {
      let ref = "refund-" + uuid()
      call pix.refund(order.amount) key (ref)
    }
    `
  stdout = """
    nonce.flow:1: handler refund is NOT safe to retry

    nonce.flow:3:3: error: pix.refund could be sent twice, because its key can change on a retry
      key:   (ref)
      trace: ref on line 2 <- uuid() on line 2 is random
      crash: after pix.refund on line 3, once pix has accepted the call, and before the handler replies
      retry: makes a different key, so pix acts on the call a second time
      fix:   save the value from line 2 before it's used, as in `save NAME = uuid()`

    """
  expect retrycheck("-q nonce.flow", [text]) == CommandResult { exit_code: 1, stdout }
}

test "a joined key that doesn't identify the request or the item is an error" with scenarios {
  text = `
    handler pay(order unique id) {
      call pix.send(order.amount) key ("pay-" + order.amount)
      for line in order.lines unique id {
        call stock.take(line.sku) key ("take-" + order.id)
      }
    }
    `
  stdout = """
    lacks.flow:1: handler pay is NOT safe to retry

    lacks.flow:2:3: error: pix.send could use one key for different requests
      key:   ("pay-" + order.amount)
      harm:  pix ignores the later one as a duplicate, even with no crash
      fix:   add order.id to the key, as a part of its own
      note:  a new key can repeat a call that's in flight, so let open requests finish first

    lacks.flow:4:5: error: stock.take could use one key for different items of the loop on line 3
      key:   ("take-" + order.id)
      harm:  stock ignores the later one as a duplicate, even with no crash
      fix:   add line.id to the key, as a part of its own
      note:  a new key can repeat a call that's in flight, so let open requests finish first

    """
  expect retrycheck("-q lacks.flow", [text]) == CommandResult { exit_code: 1, stdout }
}

test "a + that doesn't start from a text doesn't join" with scenarios {
  text = `
    handler pay(order unique id) {
      call pix.send(order.amount) key ("pay", order.id + 1)
    }
    `
  stdout = """
    sum.flow:1: handler pay is NOT safe to retry

    sum.flow:2:3: error: pix.send could use one key for different requests
      key:   ("pay", order.id + 1)
      harm:  pix ignores the later one as a duplicate, even with no crash
      fix:   add order.id to the key, as a part of its own
      note:  a new key can repeat a call that's in flight, so let open requests finish first

    """
  expect retrycheck("-q sum.flow", [text]) == CommandResult { exit_code: 1, stdout }
}

test "a fix that changes a stable key warns of the calls in flight" with scenarios {
  text = `
    handler pay(order unique id) {
      call pix.send(order.amount) key ("pay-" + order.id + "-" + order.amount)
      call ledger.fee(order.fee) key ("ledger", order.id)
      call ledger.tax(order.tax) key ("ledger", order.id)
      call sms.send(order.phone)
    }
    `
  stdout = """
    rekey.flow:1: handler pay is NOT safe to retry

    rekey.flow:2:3: error: pix.send could use one key for different requests
      key:   ("pay-" + order.id + "-" + order.amount)
      harm:  pix ignores the later one as a duplicate, even with no crash
      fix:   add order.id to the key, as a part of its own
      note:  a new key can repeat a call that's in flight, so let open requests finish first

    rekey.flow:4:3: error: ledger.tax could share its key with ledger.fee on line 3
      key:   ("ledger", order.id)
      other: ("ledger", order.id)
      harm:  whichever is sent second can be ignored as a duplicate, even with no crash
      fix:   start each key with a label that no other call uses
      note:  a new key can repeat a call that's in flight, so let open requests finish first

    rekey.flow:5:3: error: sms.send could be sent twice, because it has no key
      crash: after sms.send on line 5, once sms has accepted the call, and before the handler replies
      retry: sends it again, and sms can't tell that it's a duplicate
      fix:   add `key (...)`, with a label for this call and the request's unique field

    """
  expect retrycheck("-q rekey.flow", [text]) == CommandResult { exit_code: 1, stdout }
}

test "a label that's written in pieces is told from a uuid" with scenarios {
  text = `
    handler pay(order unique id) {
      save nonce = uuid()
      call pix.send(order.amount) key (nonce)
    }
    handler fee(order unique id) {
      let kind = "fee"
      call ledger.fee(order.fee) key (kind + "-" + order.id)
      call ledger.add(order.tax) key ("a" + "d" + "d" + "-" + order.id)
    }
    handler refund(order unique id) {
      save nonce = uuid()
      call pix.refund(order.amount) key ("refund", nonce)
      call ledger.refund(order.amount) key ("refund", "" + order.id + "-v" + 2)
    }
    `
  stdout = """
    pieces.flow:1: handler pay is safe to retry

    pieces.flow:5: handler fee is safe to retry

    pieces.flow:10: handler refund is safe to retry

    """
  expect retrycheck("-q pieces.flow", [text]) == CommandResult { stdout }
}

test "hex digits in pieces could start a uuid, and an item's named field hides its id"
    with scenarios {
  text = `
    handler pay(order unique id) {
      save nonce = uuid()
      call pix.send(order.amount) key (nonce)
      call ledger.fee(order.fee) key ("f" + "ee" + order.id)
    }
    handler salary(run unique id) {
      for line in run.lines unique id {
        let payee = line.payee
        call pix.send(line.amount) key ("salary:" + run.id, "bank:" + payee.bank + ":" + line.id)
      }
    }
    `
  stdout = """
    still_bad.flow:1: handler pay is NOT safe to retry

    still_bad.flow:4:3: error: ledger.fee could share its key with pix.send on line 3
      key:   ("f" + "ee" + order.id)
      other: (nonce)
      harm:  whichever is sent second can be ignored as a duplicate, even with no crash
      fix:   start each key with a label that no other call uses
      note:  a new key can repeat a call that's in flight, so let open requests finish first

    still_bad.flow:6: handler salary is NOT safe to retry

    still_bad.flow:9:5: error: pix.send could use one key for different items of the loop on line 7
      key:   ("salary:" + run.id, "bank:" + payee.bank + ":" + line.id)
      harm:  pix ignores the later one as a duplicate, even with no crash
      fix:   add line.id to the key, as a part of its own
      note:  a new key can repeat a call that's in flight, so let open requests finish first

    """
  expect retrycheck("-q still_bad.flow", [text]) == CommandResult { exit_code: 1, stdout }
}

test "a request's field can't hide an item, even if it's reached through a name" with scenarios {
  text = `
    handler salary(run unique id) {
      let payer = run.payer
      for line in run.lines unique id {
        call pix.send(line.amount) key ("salary:" + run.id, "bank:" + payer.bank + ":" + line.id)
      }
    }
    handler bonus(run unique id) {
      save payer = run.payer
      for line in run.lines unique id {
        call pix.send(line.amount) key ("bonus:" + run.id, "bank:" + payer.bank + ":" + line.id)
      }
    }
    handler pension(run unique id) {
      cache payer = run.payer
      for line in run.lines unique id {
        call pix.send(line.amount) key ("pension:" + run.id, "bank:" + payer.bank + ":" + line.id)
      }
    }
    `
  stdout = """
    named.flow:1: handler salary is safe to retry

    named.flow:7: handler bonus is safe to retry

    named.flow:13: handler pension is safe to retry

    """
  expect retrycheck("-q named.flow", [text]) == CommandResult { stdout }
}

test "a digit beside a position tells two calls apart" with scenarios {
  text = `
    handler pay(run unique id) {
      for n, line in run.lines {
        call bank.debit(line.amount) key ("salary:" + run.id + ":leg1" + n)
        call pix.send(line.amount) key ("salary:" + run.id + ":leg2" + n)
      }
    }
    handler prize(run unique id) {
      for n, line in run.lines {
        call bank.debit(line.amount) key ("s:" + n + "1:" + run.id)
        call pix.send(line.amount) key ("s:" + n + "2:" + run.id)
      }
    }
    `
  stdout = """
    legs.flow:1: handler pay is safe to retry

    legs.flow:7: handler prize is safe to retry

    """
  expect retrycheck("-q legs.flow", [text]) == CommandResult { stdout }
}

test "two calls may share a key if a position could make up for their different digits"
    with scenarios {
  text = `
    handler pay(run unique id) {
      for n, line in run.lines {
        call bank.debit(line.amount) key ("salary:" + run.id + ":leg1" + n)
        call pix.send(line.amount) key ("salary:" + run.id + ":leg11" + n)
      }
    }
    `
  stdout = """
    bad_legs.flow:1: handler pay is NOT safe to retry

    bad_legs.flow:4:5: error: pix.send could share its key with bank.debit on line 3
      key:   ("salary:" + run.id + ":leg11" + n)
      other: ("salary:" + run.id + ":leg1" + n)
      harm:  whichever is sent second can be ignored as a duplicate, even with no crash
      fix:   start each key with a label that no other call uses
      note:  a new key can repeat a call that's in flight, so let open requests finish first

    """
  expect retrycheck("-q bad_legs.flow", [text]) == CommandResult { exit_code: 1, stdout }
}

test "each example gets the verdict that its comment describes" with scenarios {
  with_tool(() => {
    for (name, contents) in examples { write_file(name, contents) }
    expect run_command("-q payout.flow")
      == CommandResult { stdout: "payout.flow:2: handler pay_sellers is safe to retry\n" }
    expect run_command("-q fallback.flow")
      == CommandResult { stdout: "fallback.flow:4: handler pay is safe to retry\n" }
    expect run_command("-q payroll.flow")
      == CommandResult { stdout: "payroll.flow:2: handler pay_salaries is safe to retry\n" }
    expect run_command("-q payout.flow fallback.flow payroll.flow").exit_code == 0
    checked = run_command("-q late_save.flow mistakes.flow")
    expect checked.exit_code == 1
    expect checked.stdout.lines().filter(line => line.contains(": error: ")) == [
      "late_save.flow:4:3: error: pix.refund could be sent twice, because its key can change on a retry",
      "mistakes.flow:3:3: error: a retry could take a different branch, because `now() < order.cutoff` can change",
      "mistakes.flow:13:5: error: pix.send could use one key for different items of the loop on line 12",
      "mistakes.flow:20:3: error: a retry could send bank.debit with other arguments, under the same key",
      "mistakes.flow:21:3: error: bank.debit could share its key with bank.debit on line 20",
    ]
  })
}

test "a file that can't be read or understood exits with 2, and nothing is reported"
    with scenarios {
  with_tool(() => {
    write_file("empty.flow", "")
    write_file("bad.flow", "handler h(r) \{\n  let a = b\n\}")
    write_file("binary.flow", [u8(0xff)])
    for (arguments, stderr) in [
      ("safe.flow gone.flow", "retrycheck: \"gone.flow\": no such file or folder\n"),
      ("empty.flow", "empty.flow:1:1: error: expected `handler`, but found the end of the file\n"),
      ("safe.flow bad.flow", "bad.flow:2:11: error: nothing is named `b` here\n"),
      ("binary.flow", "retrycheck: \"binary.flow\": it isn't UTF-8 text\n"),
    ] {
      expect run_command(arguments) == CommandResult { exit_code: 2, stderr }
    }
  })
}

test "at least one file is needed" with scenarios {
  with_tool(() => {
    expect run_command("").exit_code == 2
    expect run_command("--help").stdout.contains("usage")
  })
}

test "a report that nobody reads exits with 3" with scenarios {
  with_tool(() => {
    process = start_command("safe.flow")
    process.close_output()
    expect process.wait_for_exit(1m) == 3
  })
}
