// These tests run the real main on a simulated machine.
import server/scenarios { CommandResult, run_command, start_command, write_file }

const safe = `
  handler pay(order unique id) {
    call bank.debit(order.amount) key ("debit", order.id)
  }
  `

const examples = embed "../examples/"

fn with_tool(scene: fn()) {
  scenarios.run(main, autostart: false, files: [("safe.flow", safe)], scene)
}

// Runs the command once. The files that it names hold these texts, in order.
pub fn retrycheck(arguments: Str, texts: [Str]) -> CommandResult {
  names = arguments.words().filter(word => not word.starts_with("-"))
  var ended: CommandResult? = none
  with_tool(() => {
    for at, name in names { write_file(name, texts[at]) }
    ended = run_command(arguments)
  })

  ended else panic("the command never ran")
}

test "a safe handler exits with 0, and its values are classified" with scenarios {
  stdout = """
    safe.flow:1: handler pay is safe to retry
         1  stable      request    order
         2  stable      key        bank.debit ("debit", order.id)

    """
  expect retrycheck("safe.flow", [safe]) == CommandResult { stdout }
}

test "one unsafe handler exits with 1, and --quiet leaves out the values" with scenarios {
  sms = `handler notify(r) { call sms.send(r.phone) }`
  stdout = """
    safe.flow:1: handler pay is safe to retry

    sms.flow:1: handler notify is NOT safe to retry

    sms.flow:1:21: error: sms.send could be sent twice, because it has no key
      crash: after sms.send on line 1, once sms has accepted the call, and before the handler replies
      retry: sends it again, and sms can't tell that it's a duplicate
      fix:   add `key (...)`, with a label for this call and the request's unique field

    """
  expect retrycheck("--quiet safe.flow sms.flow", [safe, sms])
    == CommandResult { exit_code: 1, stdout }
}

test "a key that's shared across files makes both handlers unsafe" with scenarios {
  checked = retrycheck("-q safe.flow twin.flow", [safe, safe.replace("pay", "charge")])
  expect checked.exit_code == 1
  expect checked.stdout.lines().filter(line => line.contains(".flow")) == [
    "safe.flow:1: handler pay is NOT safe to retry",
    "safe.flow:2:3: error: bank.debit could share its key with bank.debit in handler charge, at twin.flow:2",
    "twin.flow:1: handler charge is NOT safe to retry",
    "twin.flow:2:3: error: bank.debit could share its key with bank.debit in handler pay, at safe.flow:2",
  ]
}

test "a debit and a payout that share an unsaved rate are NOT safe, and exit with 1"
    with scenarios {
  text = `
    handler remit(order unique id) {
      let rate = lookup("usd_brl")
      call bank.debit(order.payer, order.dollars * rate) key ("debit", order.id)
      call pix.send(order.payee, order.dollars * rate) key ("pay", order.id)
    }
    `
  stdout = """
    remit.flow:1: handler remit is NOT safe to retry

    remit.flow:3:3: error: a retry could send bank.debit with other arguments, under the same key
      trace: order.dollars * rate on line 3 <- rate on line 2 <- lookup("usd_brl") on line 2 reads data that others can change
      crash: after bank.debit on line 3, once bank has accepted the call, and before the handler replies
      retry: is ignored as a duplicate, and goes on with values that bank didn't use
      fix:   save the value from line 2 before it's used, as in `save NAME = lookup("usd_brl")`

    remit.flow:4:3: error: a retry could send pix.send with other arguments, under the same key
      trace: order.dollars * rate on line 4 <- rate on line 2 <- lookup("usd_brl") on line 2 reads data that others can change
      crash: after pix.send on line 4, once pix has accepted the call, and before the handler replies
      retry: is ignored as a duplicate, and goes on with values that pix didn't use
      fix:   save the value from line 2 before it's used, as in `save NAME = lookup("usd_brl")`

    """
  expect retrycheck("-q remit.flow", [text]) == CommandResult { exit_code: 1, stdout }
}

test "a saved rate is a safe argument, and a value that's only returned is no error"
    with scenarios {
  text = `
    handler remit(order unique id) {
      save rate = lookup("usd_brl")
      call bank.debit(order.payer, order.dollars * rate) key ("debit", order.id)
      call pix.send(order.payee, order.dollars * rate) key ("pay", order.id)
      let finished = now()
      return finished
    }
    `
  stdout = """
    saved.flow:1: handler remit is safe to retry
         1  stable      request    order
         2  stable      value      rate                            saved in a checkpoint
         3  stable      key        bank.debit ("debit", order.id)
         4  stable      key        pix.send ("pay", order.id)
         5  changeable  value      finished                        now() on line 5 reads the clock

    """
  expect retrycheck("saved.flow", [text]) == CommandResult { stdout }
}

test "an argument that's saved between two calls is saved too late for the first" with scenarios {
  text = `
    handler remit(order unique id) {
      let rate = lookup("usd_brl")
      call bank.debit(order.dollars * rate) key ("debit", order.id)
      save rate
      call pix.send(order.dollars * rate) key ("pay", order.id)
    }
    `
  stdout = """
    late.flow:1: handler remit is NOT safe to retry
         1  stable      request    order
         2  changeable  value      rate                            lookup("usd_brl") on line 2 reads data that others can change
         3  stable      key        bank.debit ("debit", order.id)
         4  stable      value      rate                            saved in a checkpoint
         5  stable      key        pix.send ("pay", order.id)

    late.flow:3:3: error: a retry could send bank.debit with other arguments, under the same key
      trace: order.dollars * rate on line 3 <- rate on line 2 <- lookup("usd_brl") on line 2 reads data that others can change
      note:  rate is saved on line 4, but that's too late
      crash: after bank.debit on line 3, once bank has accepted the call, and before the handler replies
      retry: is ignored as a duplicate, and goes on with values that bank didn't use
      fix:   save the value from line 2 before it's used, as in `save NAME = lookup("usd_brl")`

    """
  expect retrycheck("late.flow", [text]) == CommandResult { exit_code: 1, stdout }
}

test "an unsaved answer is found in a call's third argument" with scenarios {
  text = `
    handler settle(sale unique id) {
      let hold = call ledger.hold(sale.merchant, sale.amount) key ("hold", sale.id)
      call ledger.settle(sale.merchant, sale.amount, hold.id) key ("settle", sale.id)
    }
    `
  stdout = """
    settle.flow:1: handler settle is NOT safe to retry

    settle.flow:3:3: error: a retry could send ledger.settle with other arguments, under the same key
      trace: hold.id on line 3 <- hold on line 2 <- ledger.hold on line 2 may answer a retry differently
      crash: after ledger.settle on line 3, once ledger has accepted the call, and before the handler replies
      retry: is ignored as a duplicate, and goes on with values that ledger didn't use
      fix:   save the value from line 2 before it's used, as in `save NAME = call ledger.hold(...)`

    """
  expect retrycheck("-q settle.flow", [text]) == CommandResult { exit_code: 1, stdout }
}

test "a cached argument is its call's last error, and leaves the next handler safe" with scenarios {
  text = `
    handler payroll(run unique id) {
      cache paid_at = now()
      for employee in run.staff unique cpf {
        call pix.send(employee.salary, paid_at) key ("salary", run.id)
      }
    }

    handler refund(order unique id) {
      call pix.refund(order.amount) key ("refund", order.id)
    }
    `
  stdout = """
    two.flow:1: handler payroll is NOT safe to retry

    two.flow:4:5: error: pix.send could use one key for different items of the loop on line 3
      key:   ("salary", run.id)
      harm:  pix ignores the later one as a duplicate, even with no crash
      fix:   add employee.cpf to the key, as a part of its own
      note:  a new key can repeat a call that's in flight, so let open requests finish first

    two.flow:4:5: error: a retry could send pix.send with other arguments, under the same key
      trace: paid_at on line 2 <- now() on line 2 reads the clock
      note:  paid_at is only cached, and a crash can lose a cache
      crash: after pix.send on line 4, once pix has accepted the call, and before the handler replies
      retry: is ignored as a duplicate, and goes on with values that pix didn't use
      fix:   save the value from line 2 before it's used, as in `save NAME = now()`

    two.flow:8: handler refund is safe to retry

    """
  expect retrycheck("-q two.flow", [text]) == CommandResult { exit_code: 1, stdout }
}

test "a call whose key is missing or changeable isn't reported for its arguments too"
    with scenarios {
  text = `
    handler notify(order unique id) {
      call sms.send(order.phone, now()) key ("sms", uuid())
      call mail.send(order.address, now())
    }
    `
  stdout = """
    keys.flow:1: handler notify is NOT safe to retry

    keys.flow:2:3: error: sms.send could be sent twice, because its key can change on a retry
      key:   ("sms", uuid())
      trace: uuid() on line 2 is random
      crash: after sms.send on line 2, once sms has accepted the call, and before the handler replies
      retry: makes a different key, so sms acts on the call a second time
      fix:   save the value from line 2 before it's used, as in `save NAME = uuid()`

    keys.flow:3:3: error: mail.send could be sent twice, because it has no key
      crash: after mail.send on line 3, once mail has accepted the call, and before the handler replies
      retry: sends it again, and mail can't tell that it's a duplicate
      fix:   add `key (...)`, with a label for this call and the request's unique field

    """
  expect retrycheck("-q keys.flow", [text]) == CommandResult { exit_code: 1, stdout }
}

test "a fallback after a refusal that can change is NOT safe" with scenarios {
  text = `
    handler pay(order unique id) {
      save sent = call pix.send(order.payee, order.amount) key ("pix", order.id) on refusal {
        call ted.send(order.payee, order.amount) key ("ted", order.id)
        return "by TED"
      }
      return sent.id
    }
    `
  stdout = """
    pay.flow:1: handler pay is NOT safe to retry
         1  stable      request    order
         2  stable      key        pix.send ("pix", order.id)
         2  stable      value      sent                        saved in a checkpoint
         2  changeable  condition  pix.send is refused         pix.send on line 2 may refuse one attempt and accept another; guards ted.send
         3  stable      key        ted.send ("ted", order.id)

    pay.flow:2:78: error: a retry could take a different branch, because `pix.send is refused` can change
      trace: pix.send on line 2 may refuse one attempt and accept another
      first: finds it true, and goes on to send ted.send
      crash: after ted.send on line 3, once ted has accepted the call, and before the handler replies
      retry: finds it false, and may carry on as if ted.send had never been sent
      harm:  pix may act on pix.send even though ted.send was sent
      fix:   declare `partner pix keeps refusals`, if pix promises that

    """
  expect retrycheck("pay.flow", [text]) == CommandResult { exit_code: 1, stdout }
}

test "a failure block that could go on without its call's answer is refused" with scenarios {
  text = `
    handler pay(order unique id) {
      save sent = call pix.send(order.payee, order.amount) key ("pix", order.id) on refusal { }
      return sent.id
    }
    `
  stderr = """
    pay.flow:2:78: error: this block must be certain to return, since `sent` has no value after it

    """
  expect retrycheck("pay.flow", [text]) == CommandResult { exit_code: 2, stderr }
}

test "an undo after a kept refusal is safe, and so are blocks that guard no call" with scenarios {
  text = `
    partner pix keeps refusals

    handler pay(order unique id) {
      save hold = call ledger.hold(order.payer, order.amount) key ("hold", order.id)
      save sent = call pix.send(order.payee, order.amount) key ("pix", order.id) on refusal {
        call ledger.release(hold.id) key ("release", order.id)
        return "refused"
      }
      call ledger.settle(hold.id, sent.id) key ("settle", order.id)
      call sms.send(order.phone) key ("sms", order.id) on timeout {
        return "paid, and perhaps not told"
      } on refusal {
        return "paid, and not told"
      }
    }
    `
  stdout = """
    pay.flow:3: handler pay is safe to retry
         3  stable      request    order
         4  stable      key        ledger.hold ("hold", order.id)
         4  stable      value      hold                                  saved in a checkpoint
         5  stable      key        pix.send ("pix", order.id)
         5  stable      value      sent                                  saved in a checkpoint
         5  stable      condition  pix.send is refused                   guards ledger.release
         6  stable      key        ledger.release ("release", order.id)
         9  stable      key        ledger.settle ("settle", order.id)
        10  stable      key        sms.send ("sms", order.id)
        10  changeable  condition  sms.send times out                    sms.send on line 10 may time out on any attempt; guards no call
        12  changeable  condition  sms.send is refused                   sms.send on line 10 may refuse one attempt and accept another; guards no call

    """
  expect retrycheck("pay.flow", [text]) == CommandResult { stdout }
}

test "a fallback after a timeout is NOT safe, whatever is declared" with scenarios {
  text = `
    partner pix keeps refusals
    partner ted keeps refusals
    handler pay(order unique id) {
      call pix.send(order.payee, order.amount) key ("pix", order.id) on timeout {
        call ted.send(order.payee, order.amount) key ("ted", order.id)
      }
    }
    `
  stdout = """
    pay.flow:3: handler pay is NOT safe to retry

    pay.flow:4:66: error: a retry could take a different branch, because `pix.send times out` can change
      trace: pix.send on line 4 may time out on any attempt
      first: finds it true, and goes on to send ted.send
      crash: after ted.send on line 5, once ted has accepted the call, and before the handler replies
      retry: finds it false, and may carry on as if ted.send had never been sent
      harm:  pix may act on pix.send even though ted.send was sent
      fix:   remove `on timeout`, so that the handler is retried with the same key

    """
  expect retrycheck("-q pay.flow", [text]) == CommandResult { exit_code: 1, stdout }
}

test "a timeout block guards the calls of a refusal block that's written before it" with scenarios {
  text = `
    partner pix keeps refusals
    handler pay(order unique id) {
      call pix.send(order.payee, order.amount) key ("pix", order.id) on refusal {
        call ted.send(order.payee, order.amount) key ("ted", order.id)
      } on timeout {
        return "pending"
      }
    }
    `
  stdout = """
    pay.flow:2: handler pay is NOT safe to retry
         2  stable      request    order
         3  stable      key        pix.send ("pix", order.id)
         3  stable      condition  pix.send is refused         guards ted.send
         4  stable      key        ted.send ("ted", order.id)
         5  changeable  condition  pix.send times out          pix.send on line 3 may time out on any attempt; guards ted.send

    pay.flow:5:5: error: a retry could take a different branch, because `pix.send times out` can change
      trace: pix.send on line 3 may time out on any attempt
      first: finds it false, and goes on to send ted.send
      crash: after ted.send on line 4, once ted has accepted the call, and before the handler replies
      retry: finds it true, and may carry on as if ted.send had never been sent
      fix:   remove `on timeout`, so that the handler is retried with the same key

    """
  expect retrycheck("pay.flow", [text]) == CommandResult { exit_code: 1, stdout }
}

test "a declaration holds for its own file alone" with scenarios {
  wages = `
    partner pix keeps refusals
    handler wages(batch unique id) {
      for payee in batch.payees unique cpf {
        call pix.send(payee.account, payee.amount) key ("wage", batch.id, payee.cpf) on refusal {
          return "stopped"
        }
      }
    }
    `
  prizes = `
    handler prizes(batch unique id) {
      for payee in batch.payees unique cpf {
        call pix.send(payee.account, payee.amount) key ("prize", batch.id, payee.cpf) on refusal {
          return "stopped"
        }
      }
    }
    `
  stdout = """
    wages.flow:2: handler wages is safe to retry

    prizes.flow:1: handler prizes is NOT safe to retry

    prizes.flow:3:83: error: a retry could take a different branch, because `pix.send is refused` can change
      trace: pix.send on line 3 may refuse one attempt and accept another
      first: finds it false, and goes on to send pix.send
      crash: after pix.send on line 3, once pix has accepted the call, and before the handler replies
      retry: finds it true, and may carry on as if pix.send had never been sent
      fix:   declare `partner pix keeps refusals`, if pix promises that

    """
  expect retrycheck("-q wages.flow prizes.flow", [wages, prizes])
    == CommandResult { exit_code: 1, stdout }
}

test "a kept refusal can change if its call's key can" with scenarios {
  text = `
    partner pix keeps refusals
    handler pay(order unique id) {
      call pix.send(order.payee, order.amount) key ("pix", uuid()) on refusal {
        call ted.send(order.payee, order.amount) key ("ted", order.id)
      }
    }
    `
  stdout = """
    pay.flow:2: handler pay is NOT safe to retry

    pay.flow:3:3: error: pix.send could be sent twice, because its key can change on a retry
      key:   ("pix", uuid())
      trace: uuid() on line 3 is random
      crash: after pix.send on line 3, once pix has accepted the call, and before the handler replies
      retry: makes a different key, so pix acts on the call a second time
      fix:   save the value from line 3 before it's used, as in `save NAME = uuid()`

    pay.flow:3:64: error: a retry could take a different branch, because `pix.send is refused` can change
      trace: pix.send on line 3 may refuse one attempt and accept another
      first: finds it true, and goes on to send ted.send
      crash: after ted.send on line 4, once ted has accepted the call, and before the handler replies
      retry: finds it false, and may carry on as if ted.send had never been sent
      harm:  pix may act on pix.send even though ted.send was sent
      fix:   give pix.send a key that can't change

    """
  expect retrycheck("-q pay.flow", [text]) == CommandResult { exit_code: 1, stdout }
}

test "a fallback can't share its call's key, and `partner`, `timeout` and `on` can be names"
    with scenarios {
  text = `
    partner pix keeps refusals
    handler pay(order unique id) {
      let partner = order.payee
      let timeout = 30
      let on = order.date
      call pix.send(partner, order.amount, timeout) key ("pay", order.id) on refusal {
        call ted.send(partner, order.amount, on) key ("pay", order.id)
      }
    }
    `
  stdout = """
    pay.flow:2: handler pay is NOT safe to retry

    pay.flow:7:5: error: ted.send could share its key with pix.send on line 6
      key:   ("pay", order.id)
      other: ("pay", order.id)
      harm:  whichever is sent second can be ignored as a duplicate, even with no crash
      fix:   start each key with a label that no other call uses
      note:  a new key can repeat a call that's in flight, so let open requests finish first

    """
  expect retrycheck("-q pay.flow", [text]) == CommandResult { exit_code: 1, stdout }
}

test "keys that are joined into one text are accepted, even for a fallback" with scenarios {
  text = `
    partner pix keeps refusals

    handler pay(order unique id) {
      call pix.send(order.payee, order.amount) key ("pay-" + order.id) on refusal {
        call ted.send(order.payee, order.amount) key ("ted-" + order.id)
      }
      call ledger.fee(order.fee) key ("fee-" + order.id)
    }
    `
  stdout = """
    pay.flow:3: handler pay is safe to retry
         3  stable      request    order
         4  stable      key        pix.send ("pay-" + order.id)
         4  stable      condition  pix.send is refused             guards ted.send
         5  stable      key        ted.send ("ted-" + order.id)
         7  stable      key        ledger.fee ("fee-" + order.id)

    """
  expect retrycheck("pay.flow", [text]) == CommandResult { stdout }
}

test "a joined key may be made from values that are named, saved or cached" with scenarios {
  text = `
    handler refund(order unique id) {
      let prefix = "refund-"
      cache id = order.id
      let ref = prefix + id
      save note = "note-" + uuid()
      call pix.refund(order.amount) key (ref)
      call sms.send(order.payer) key (note)
    }
    `
  stdout = """
    refund.flow:1: handler refund is safe to retry
         1  stable      request    order
         2  stable      value      prefix
         3  stable      value      id
         4  stable      value      ref
         5  stable      value      note              saved in a checkpoint
         6  stable      key        pix.refund (ref)
         7  stable      key        sms.send (note)

    """
  expect retrycheck("refund.flow", [text]) == CommandResult { stdout }
}

test "a payroll's key may be joined from the run's id and a position" with scenarios {
  text = `
    handler payroll(run unique id) {
      for n, line in run.lines unique id {
        call pix.send(line.payee, line.amount) key ("salary:" + run.id + ":" + n)
        call sms.send(line.payee) key ("told:" + run.id, line.id)
      }
    }
    `
  stdout = """
    payroll.flow:1: handler payroll is safe to retry
         1  stable      request    run
         2  stable      list       run.lines                                guards pix.send
         2  stable      value      n
         2  stable      value      line
         3  stable      key        pix.send ("salary:" + run.id + ":" + n)
         4  stable      key        sms.send ("told:" + run.id, line.id)

    """
  expect retrycheck("payroll.flow", [text]) == CommandResult { stdout }
}

test "joined keys are compared across files, and with keys that are in parts" with scenarios {
  charge = `
    handler charge(order unique id) {
      call card.charge(order.amount) key ("charge-" + order.id + "-v2")
      call mail.send(order.payer) key ("receipt", order.id)
    }
    `
  cancel = `
    handler cancel(order unique ref) {
      call card.void(order.amount) key ("void-" + order.ref)
    }
    `
  stdout = """
    charge.flow:1: handler charge is safe to retry

    cancel.flow:1: handler cancel is safe to retry

    """
  expect retrycheck("-q charge.flow cancel.flow", [charge, cancel]) == CommandResult { stdout }
}

test "a joined key with an unsaved uuid can change on a retry" with scenarios {
  text = `
    handler refund(order unique id) {
      let ref = "refund-" + uuid()
      call pix.refund(order.amount) key (ref)
    }
    `
  stdout = """
    nonce.flow:1: handler refund is NOT safe to retry

    nonce.flow:3:3: error: pix.refund could be sent twice, because its key can change on a retry
      key:   (ref)
      trace: ref on line 2 <- uuid() on line 2 is random
      crash: after pix.refund on line 3, once pix has accepted the call, and before the handler replies
      retry: makes a different key, so pix acts on the call a second time
      fix:   save the value from line 2 before it's used, as in `save NAME = uuid()`

    """
  expect retrycheck("-q nonce.flow", [text]) == CommandResult { exit_code: 1, stdout }
}

test "a joined key that doesn't identify the request or the item is an error" with scenarios {
  text = `
    handler pay(order unique id) {
      call pix.send(order.amount) key ("pay-" + order.amount)
      for line in order.lines unique id {
        call stock.take(line.sku) key ("take-" + order.id)
      }
    }
    `
  stdout = """
    lacks.flow:1: handler pay is NOT safe to retry

    lacks.flow:2:3: error: pix.send could use one key for different requests
      key:   ("pay-" + order.amount)
      harm:  pix ignores the later one as a duplicate, even with no crash
      fix:   add order.id to the key, as a part of its own
      note:  a new key can repeat a call that's in flight, so let open requests finish first

    lacks.flow:4:5: error: stock.take could use one key for different items of the loop on line 3
      key:   ("take-" + order.id)
      harm:  stock ignores the later one as a duplicate, even with no crash
      fix:   add line.id to the key, as a part of its own
      note:  a new key can repeat a call that's in flight, so let open requests finish first

    """
  expect retrycheck("-q lacks.flow", [text]) == CommandResult { exit_code: 1, stdout }
}

test "a + that doesn't start from a text doesn't join" with scenarios {
  text = `
    handler pay(order unique id) {
      call pix.send(order.amount) key ("pay", order.id + 1)
    }
    `
  stdout = """
    sum.flow:1: handler pay is NOT safe to retry

    sum.flow:2:3: error: pix.send could use one key for different requests
      key:   ("pay", order.id + 1)
      harm:  pix ignores the later one as a duplicate, even with no crash
      fix:   add order.id to the key, as a part of its own
      note:  a new key can repeat a call that's in flight, so let open requests finish first

    """
  expect retrycheck("-q sum.flow", [text]) == CommandResult { exit_code: 1, stdout }
}

test "an if on a call's unsaved answer gets a note to use `on refusal` for a fallback"
    with scenarios {
  text = `
    handler pay(order unique id) {
      let answer = call pix.send(order.amount) key ("pix-" + order.id)
      if answer.failed { call ted.send(order.amount) key ("ted-" + order.id) }
    }
    handler refund(order unique id) {
      cache answer = call card.refund(order.amount) key ("card-" + order.id)
      let done = not answer.failed
      if done { return }
      call pix.refund(order.amount) key ("refund-" + order.id)
    }
    `
  stdout = """
    fallback.flow:1: handler pay is NOT safe to retry

    fallback.flow:3:3: error: a retry could take a different branch, because `answer.failed` can change
      trace: answer.failed on line 3 <- answer on line 2 <- pix.send on line 2 may answer a retry differently
      first: finds it true, and goes on to send ted.send
      crash: after ted.send on line 3, once ted has accepted the call, and before the handler replies
      retry: finds it false, and may carry on as if ted.send had never been sent
      fix:   save the value from line 2 before it's used, as in `save NAME = call pix.send(...)`
      note:  if this tests whether pix.send failed, use `on refusal` instead, since pix may still act on a retry

    fallback.flow:5: handler refund is NOT safe to retry

    fallback.flow:8:3: error: a retry could take a different branch, because `done` can change
      trace: done on line 7 <- answer on line 6 <- card.refund on line 6 may answer a retry differently
      note:  answer is only cached, and a crash can lose a cache
      first: finds it false, and goes on to send pix.refund
      crash: after pix.refund on line 9, once pix has accepted the call, and before the handler replies
      retry: finds it true, and may carry on as if pix.refund had never been sent
      fix:   save the value from line 6 before it's used, as in `save NAME = call card.refund(...)`
      note:  if this tests whether card.refund failed, use `on refusal` instead, since card may still act on a retry

    """
  expect retrycheck("-q fallback.flow", [text]) == CommandResult { exit_code: 1, stdout }
}

test "no list or argument gets the fallback note, nor an if that tests no unsaved answer"
    with scenarios {
  text = `
    handler settle(run unique id) {
      let batch = call bank.open(run.total) key ("open", run.id)
      for n, line in batch.lines {
        call pix.send(run.amount) key ("line", run.id, n)
      }
      call bank.close(batch.id) key ("close", run.id)
      if lookup("sms_on") { call sms.send(run.phone) key ("sms", run.id) }
    }
    handler screen(order unique id) {
      save risk = call fraud.score(order.payer) key ("score", order.id)
      if risk.low { call pix.send(order.amount) key ("pay", order.id) }
    }
    `
  stdout = """
    no_note.flow:1: handler settle is NOT safe to retry

    no_note.flow:3:3: error: a retry could loop over different items, because `batch.lines` can change
      trace: batch.lines on line 3 <- batch on line 2 <- bank.open on line 2 may answer a retry differently
      crash: after pix.send on line 4, once pix has accepted the call, and before the handler replies
      retry: finds items added, gone or moved, so pix.send may be repeated or skipped
      fix:   save the value from line 2 before it's used, as in `save NAME = call bank.open(...)`

    no_note.flow:6:3: error: a retry could send bank.close with other arguments, under the same key
      trace: batch.id on line 6 <- batch on line 2 <- bank.open on line 2 may answer a retry differently
      crash: after bank.close on line 6, once bank has accepted the call, and before the handler replies
      retry: is ignored as a duplicate, and goes on with values that bank didn't use
      fix:   save the value from line 2 before it's used, as in `save NAME = call bank.open(...)`

    no_note.flow:7:3: error: a retry could take a different branch, because `lookup("sms_on")` can change
      trace: lookup("sms_on") on line 7 reads data that others can change
      first: finds it true, and goes on to send sms.send
      crash: after sms.send on line 7, once sms has accepted the call, and before the handler replies
      retry: finds it false, and may carry on as if sms.send had never been sent
      fix:   save the value from line 7 before it's used, as in `save NAME = lookup("sms_on")`

    no_note.flow:9: handler screen is safe to retry

    """
  expect retrycheck("-q no_note.flow", [text]) == CommandResult { exit_code: 1, stdout }
}

test "a fix that changes a stable key warns of the calls in flight" with scenarios {
  text = `
    handler pay(order unique id) {
      call pix.send(order.amount) key ("pay-" + order.id + "-" + order.amount)
      call ledger.fee(order.fee) key ("ledger", order.id)
      call ledger.tax(order.tax) key ("ledger", order.id)
      call sms.send(order.phone)
    }
    `
  stdout = """
    rekey.flow:1: handler pay is NOT safe to retry

    rekey.flow:2:3: error: pix.send could use one key for different requests
      key:   ("pay-" + order.id + "-" + order.amount)
      harm:  pix ignores the later one as a duplicate, even with no crash
      fix:   add order.id to the key, as a part of its own
      note:  a new key can repeat a call that's in flight, so let open requests finish first

    rekey.flow:4:3: error: ledger.tax could share its key with ledger.fee on line 3
      key:   ("ledger", order.id)
      other: ("ledger", order.id)
      harm:  whichever is sent second can be ignored as a duplicate, even with no crash
      fix:   start each key with a label that no other call uses
      note:  a new key can repeat a call that's in flight, so let open requests finish first

    rekey.flow:5:3: error: sms.send could be sent twice, because it has no key
      crash: after sms.send on line 5, once sms has accepted the call, and before the handler replies
      retry: sends it again, and sms can't tell that it's a duplicate
      fix:   add `key (...)`, with a label for this call and the request's unique field

    """
  expect retrycheck("-q rekey.flow", [text]) == CommandResult { exit_code: 1, stdout }
}

test "a label that's written in pieces is told from a uuid" with scenarios {
  text = `
    handler pay(order unique id) {
      save nonce = uuid()
      call pix.send(order.amount) key (nonce)
    }
    handler fee(order unique id) {
      let kind = "fee"
      call ledger.fee(order.fee) key (kind + "-" + order.id)
      call ledger.add(order.tax) key ("a" + "d" + "d" + "-" + order.id)
    }
    handler refund(order unique id) {
      save nonce = uuid()
      call pix.refund(order.amount) key ("refund", nonce)
      call ledger.refund(order.amount) key ("refund", "" + order.id + "-v" + 2)
    }
    `
  stdout = """
    pieces.flow:1: handler pay is safe to retry

    pieces.flow:5: handler fee is safe to retry

    pieces.flow:10: handler refund is safe to retry

    """
  expect retrycheck("-q pieces.flow", [text]) == CommandResult { stdout }
}

test "hex digits in pieces could start a uuid, and an item's named field hides its id"
    with scenarios {
  text = `
    handler pay(order unique id) {
      save nonce = uuid()
      call pix.send(order.amount) key (nonce)
      call ledger.fee(order.fee) key ("f" + "ee" + order.id)
    }
    handler salary(run unique id) {
      for line in run.lines unique id {
        let payee = line.payee
        call pix.send(line.amount) key ("salary:" + run.id, "bank:" + payee.bank + ":" + line.id)
      }
    }
    `
  stdout = """
    still_bad.flow:1: handler pay is NOT safe to retry

    still_bad.flow:4:3: error: ledger.fee could share its key with pix.send on line 3
      key:   ("f" + "ee" + order.id)
      other: (nonce)
      harm:  whichever is sent second can be ignored as a duplicate, even with no crash
      fix:   start each key with a label that no other call uses
      note:  a new key can repeat a call that's in flight, so let open requests finish first

    still_bad.flow:6: handler salary is NOT safe to retry

    still_bad.flow:9:5: error: pix.send could use one key for different items of the loop on line 7
      key:   ("salary:" + run.id, "bank:" + payee.bank + ":" + line.id)
      harm:  pix ignores the later one as a duplicate, even with no crash
      fix:   add line.id to the key, as a part of its own
      note:  a new key can repeat a call that's in flight, so let open requests finish first

    """
  expect retrycheck("-q still_bad.flow", [text]) == CommandResult { exit_code: 1, stdout }
}

test "a request's field can't hide an item, even if it's reached through a name" with scenarios {
  text = `
    handler salary(run unique id) {
      let payer = run.payer
      for line in run.lines unique id {
        call pix.send(line.amount) key ("salary:" + run.id, "bank:" + payer.bank + ":" + line.id)
      }
    }
    handler bonus(run unique id) {
      save payer = run.payer
      for line in run.lines unique id {
        call pix.send(line.amount) key ("bonus:" + run.id, "bank:" + payer.bank + ":" + line.id)
      }
    }
    handler pension(run unique id) {
      cache payer = run.payer
      for line in run.lines unique id {
        call pix.send(line.amount) key ("pension:" + run.id, "bank:" + payer.bank + ":" + line.id)
      }
    }
    `
  stdout = """
    named.flow:1: handler salary is safe to retry

    named.flow:7: handler bonus is safe to retry

    named.flow:13: handler pension is safe to retry

    """
  expect retrycheck("-q named.flow", [text]) == CommandResult { stdout }
}

test "a digit beside a position tells two calls apart" with scenarios {
  text = `
    handler pay(run unique id) {
      for n, line in run.lines {
        call bank.debit(line.amount) key ("salary:" + run.id + ":leg1" + n)
        call pix.send(line.amount) key ("salary:" + run.id + ":leg2" + n)
      }
    }
    handler prize(run unique id) {
      for n, line in run.lines {
        call bank.debit(line.amount) key ("s:" + n + "1:" + run.id)
        call pix.send(line.amount) key ("s:" + n + "2:" + run.id)
      }
    }
    `
  stdout = """
    legs.flow:1: handler pay is safe to retry

    legs.flow:7: handler prize is safe to retry

    """
  expect retrycheck("-q legs.flow", [text]) == CommandResult { stdout }
}

test "two calls may share a key if a position could make up for their different digits"
    with scenarios {
  text = `
    handler pay(run unique id) {
      for n, line in run.lines {
        call bank.debit(line.amount) key ("salary:" + run.id + ":leg1" + n)
        call pix.send(line.amount) key ("salary:" + run.id + ":leg11" + n)
      }
    }
    `
  stdout = """
    bad_legs.flow:1: handler pay is NOT safe to retry

    bad_legs.flow:4:5: error: pix.send could share its key with bank.debit on line 3
      key:   ("salary:" + run.id + ":leg11" + n)
      other: ("salary:" + run.id + ":leg1" + n)
      harm:  whichever is sent second can be ignored as a duplicate, even with no crash
      fix:   start each key with a label that no other call uses
      note:  a new key can repeat a call that's in flight, so let open requests finish first

    """
  expect retrycheck("-q bad_legs.flow", [text]) == CommandResult { exit_code: 1, stdout }
}

test "each example gets the verdict that its comment describes" with scenarios {
  with_tool(() => {
    for (name, contents) in examples { write_file(name, contents) }
    expect run_command("-q payout.flow")
      == CommandResult { stdout: "payout.flow:2: handler pay_sellers is safe to retry\n" }
    expect run_command("-q fallback.flow")
      == CommandResult { stdout: "fallback.flow:4: handler pay is safe to retry\n" }
    expect run_command("-q payroll.flow")
      == CommandResult { stdout: "payroll.flow:2: handler pay_salaries is safe to retry\n" }
    expect run_command("-q payout.flow fallback.flow payroll.flow").exit_code == 0
    checked = run_command("-q late_save.flow mistakes.flow")
    expect checked.exit_code == 1
    expect checked.stdout.lines().filter(line => line.contains(": error: ")) == [
      "late_save.flow:4:3: error: pix.refund could be sent twice, because its key can change on a retry",
      "mistakes.flow:3:3: error: a retry could take a different branch, because `now() < order.cutoff` can change",
      "mistakes.flow:13:5: error: pix.send could use one key for different items of the loop on line 12",
      "mistakes.flow:20:3: error: a retry could send bank.debit with other arguments, under the same key",
      "mistakes.flow:21:3: error: bank.debit could share its key with bank.debit on line 20",
    ]
  })
}

test "a file that can't be read or understood exits with 2, and nothing is reported"
    with scenarios {
  with_tool(() => {
    write_file("empty.flow", "")
    write_file("bad.flow", "handler h(r) \{\n  let a = b\n\}")
    write_file("binary.flow", [u8(0xff)])
    for (arguments, stderr) in [
      ("safe.flow gone.flow", "retrycheck: \"gone.flow\": no such file or folder\n"),
      ("empty.flow", "empty.flow:1:1: error: expected `handler`, but found the end of the file\n"),
      ("safe.flow bad.flow", "bad.flow:2:11: error: nothing is named `b` here\n"),
      ("binary.flow", "retrycheck: \"binary.flow\": it isn't UTF-8 text\n"),
    ] {
      expect run_command(arguments) == CommandResult { exit_code: 2, stderr }
    }
  })
}

test "at least one file is needed" with scenarios {
  with_tool(() => {
    expect run_command("").exit_code == 2
    expect run_command("--help").stdout.contains("usage")
  })
}

test "a report that nobody reads exits with 3" with scenarios {
  with_tool(() => {
    process = start_command("safe.flow")
    process.close_output()
    expect process.wait_for_exit(1m) == 3
  })
}
