// Runs the command on calls whose arguments can change.
import server/scenarios { CommandResult }
import ../main { retrycheck }

test "a debit and a payout that share an unsaved rate are NOT safe, and exit with 1"
    with scenarios {
  text = `
    handler remit(order unique id) {
      let rate = lookup("usd_brl")
      call bank.debit(order.payer, order.dollars * rate) key ("debit", order.id)
      call pix.send(order.payee, order.dollars * rate) key ("pay", order.id)
    }
    `
  stdout = """
    remit.flow:1: handler remit is NOT safe to retry

    remit.flow:3:3: error: a retry could send bank.debit with other arguments, under the same key
      trace: order.dollars * rate on line 3 <- rate on line 2 <- lookup("usd_brl") on line 2 reads data that others can change
      crash: after bank.debit on line 3, once bank has accepted the call, and before the handler replies
      retry: is ignored as a duplicate, and goes on with values that bank didn't use
      fix:   save the value from line 2 before it's used, as in `save NAME = lookup("usd_brl")`

    remit.flow:4:3: error: a retry could send pix.send with other arguments, under the same key
      trace: order.dollars * rate on line 4 <- rate on line 2 <- lookup("usd_brl") on line 2 reads data that others can change
      crash: after pix.send on line 4, once pix has accepted the call, and before the handler replies
      retry: is ignored as a duplicate, and goes on with values that pix didn't use
      fix:   save the value from line 2 before it's used, as in `save NAME = lookup("usd_brl")`

    """
  expect retrycheck("-q remit.flow", [text]) == CommandResult { exit_code: 1, stdout }
}

test "a saved rate is a safe argument, and a value that's only returned is no error"
    with scenarios {
  text = `
    handler remit(order unique id) {
      save rate = lookup("usd_brl")
      call bank.debit(order.payer, order.dollars * rate) key ("debit", order.id)
      call pix.send(order.payee, order.dollars * rate) key ("pay", order.id)
      let finished = now()
      return finished
    }
    `
  stdout = """
    saved.flow:1: handler remit is safe to retry
         1  stable      request    order
         2  stable      value      rate                            saved in a checkpoint
         3  stable      key        bank.debit ("debit", order.id)
         4  stable      key        pix.send ("pay", order.id)
         5  changeable  value      finished                        now() on line 5 reads the clock

    """
  expect retrycheck("saved.flow", [text]) == CommandResult { stdout }
}

test "an argument that's saved between two calls is saved too late for the first" with scenarios {
  text = `
    handler remit(order unique id) {
      let rate = lookup("usd_brl")
      call bank.debit(order.dollars * rate) key ("debit", order.id)
      save rate
      call pix.send(order.dollars * rate) key ("pay", order.id)
    }
    `
  stdout = """
    late.flow:1: handler remit is NOT safe to retry
         1  stable      request    order
         2  changeable  value      rate                            lookup("usd_brl") on line 2 reads data that others can change
         3  stable      key        bank.debit ("debit", order.id)
         4  stable      value      rate                            saved in a checkpoint
         5  stable      key        pix.send ("pay", order.id)

    late.flow:3:3: error: a retry could send bank.debit with other arguments, under the same key
      trace: order.dollars * rate on line 3 <- rate on line 2 <- lookup("usd_brl") on line 2 reads data that others can change
      note:  rate is saved on line 4, but that's too late
      crash: after bank.debit on line 3, once bank has accepted the call, and before the handler replies
      retry: is ignored as a duplicate, and goes on with values that bank didn't use
      fix:   save the value from line 2 before it's used, as in `save NAME = lookup("usd_brl")`

    """
  expect retrycheck("late.flow", [text]) == CommandResult { exit_code: 1, stdout }
}

test "an unsaved answer is found in a call's third argument" with scenarios {
  text = `
    handler settle(sale unique id) {
      let hold = call ledger.hold(sale.merchant, sale.amount) key ("hold", sale.id)
      call ledger.settle(sale.merchant, sale.amount, hold.id) key ("settle", sale.id)
    }
    `
  stdout = """
    settle.flow:1: handler settle is NOT safe to retry

    settle.flow:3:3: error: a retry could send ledger.settle with other arguments, under the same key
      trace: hold.id on line 3 <- hold on line 2 <- ledger.hold on line 2 may answer a retry differently
      crash: after ledger.settle on line 3, once ledger has accepted the call, and before the handler replies
      retry: is ignored as a duplicate, and goes on with values that ledger didn't use
      fix:   save the value from line 2 before it's used, as in `save NAME = call ledger.hold(...)`

    """
  expect retrycheck("-q settle.flow", [text]) == CommandResult { exit_code: 1, stdout }
}

test "a cached argument is its call's last error, and leaves the next handler safe" with scenarios {
  text = `
    handler payroll(run unique id) {
      cache paid_at = now()
      for employee in run.staff unique cpf {
        call pix.send(employee.salary, paid_at) key ("salary", run.id)
      }
    }

    handler refund(order unique id) {
      call pix.refund(order.amount) key ("refund", order.id)
    }
    `
  stdout = """
    two.flow:1: handler payroll is NOT safe to retry

    two.flow:4:5: error: pix.send could use one key for different items of the loop on line 3
      key:   ("salary", run.id)
      harm:  pix ignores the later one as a duplicate, even with no crash
      fix:   add employee.cpf to the key, as a part of its own
      note:  a new key can repeat a call that's in flight, so let open requests finish first

    two.flow:4:5: error: a retry could send pix.send with other arguments, under the same key
      trace: paid_at on line 2 <- now() on line 2 reads the clock
      note:  paid_at is only cached, and a crash can lose a cache
      crash: after pix.send on line 4, once pix has accepted the call, and before the handler replies
      retry: is ignored as a duplicate, and goes on with values that pix didn't use
      fix:   save the value from line 2 before it's used, as in `save NAME = now()`

    two.flow:8: handler refund is safe to retry

    """
  expect retrycheck("-q two.flow", [text]) == CommandResult { exit_code: 1, stdout }
}

test "a call whose key is missing or changeable isn't reported for its arguments too"
    with scenarios {
  text = `
    handler notify(order unique id) {
      call sms.send(order.phone, now()) key ("sms", uuid())
      call mail.send(order.address, now())
    }
    `
  stdout = """
    keys.flow:1: handler notify is NOT safe to retry

    keys.flow:2:3: error: sms.send could be sent twice, because its key can change on a retry
      key:   ("sms", uuid())
      trace: uuid() on line 2 is random
      crash: after sms.send on line 2, once sms has accepted the call, and before the handler replies
      retry: makes a different key, so sms acts on the call a second time
      fix:   save the value from line 2 before it's used, as in `save NAME = uuid()`

    keys.flow:3:3: error: mail.send could be sent twice, because it has no key
      crash: after mail.send on line 3, once mail has accepted the call, and before the handler replies
      retry: sends it again, and mail can't tell that it's a duplicate
      fix:   add `key (...)`, with a label for this call and the request's unique field

    """
  expect retrycheck("-q keys.flow", [text]) == CommandResult { exit_code: 1, stdout }
}
