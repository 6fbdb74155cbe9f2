// Runs the command on calls with `on refusal` and `on timeout` blocks.
import server/scenarios { CommandResult }
import ../main { retrycheck }

test "a fallback after a refusal that can change is NOT safe" with scenarios {
  text = `
    handler pay(order unique id) {
      save sent = call pix.send(order.payee, order.amount) key ("pix", order.id) on refusal {
        call ted.send(order.payee, order.amount) key ("ted", order.id)
        return "by TED"
      }
      return sent.id
    }
    `
  stdout = """
    pay.flow:1: handler pay is NOT safe to retry
         1  stable      request    order
         2  stable      key        pix.send ("pix", order.id)
         2  stable      value      sent                        saved in a checkpoint
         2  changeable  condition  pix.send is refused         pix.send on line 2 may refuse one attempt and accept another; guards ted.send
         3  stable      key        ted.send ("ted", order.id)

    pay.flow:2:78: error: a retry could take a different branch, because `pix.send is refused` can change
      trace: pix.send on line 2 may refuse one attempt and accept another
      first: finds it true, and goes on to send ted.send
      crash: after ted.send on line 3, once ted has accepted the call, and before the handler replies
      retry: finds it false, and may carry on as if ted.send had never been sent
      harm:  pix may act on pix.send even though ted.send was sent
      fix:   declare `partner pix keeps refusals`, if pix promises that

    """
  expect retrycheck("pay.flow", [text]) == CommandResult { exit_code: 1, stdout }
}

test "an undo after a kept refusal is safe, and so are blocks that guard no call" with scenarios {
  text = `
    partner pix keeps refusals

    handler pay(order unique id) {
      save hold = call ledger.hold(order.payer, order.amount) key ("hold", order.id)
      save sent = call pix.send(order.payee, order.amount) key ("pix", order.id) on refusal {
        call ledger.release(hold.id) key ("release", order.id)
        return "refused"
      }
      call ledger.settle(hold.id, sent.id) key ("settle", order.id)
      call sms.send(order.phone) key ("sms", order.id) on timeout {
        return "paid, and perhaps not told"
      } on refusal {
        return "paid, and not told"
      }
    }
    `
  stdout = """
    pay.flow:3: handler pay is safe to retry
         3  stable      request    order
         4  stable      key        ledger.hold ("hold", order.id)
         4  stable      value      hold                                  saved in a checkpoint
         5  stable      key        pix.send ("pix", order.id)
         5  stable      value      sent                                  saved in a checkpoint
         5  stable      condition  pix.send is refused                   guards ledger.release
         6  stable      key        ledger.release ("release", order.id)
         9  stable      key        ledger.settle ("settle", order.id)
        10  stable      key        sms.send ("sms", order.id)
        10  changeable  condition  sms.send times out                    sms.send on line 10 may time out on any attempt; guards no call
        12  changeable  condition  sms.send is refused                   sms.send on line 10 may refuse one attempt and accept another; guards no call

    """
  expect retrycheck("pay.flow", [text]) == CommandResult { stdout }
}

test "a kept refusal can change if its call's key can" with scenarios {
  text = `
    partner pix keeps refusals
    handler pay(order unique id) {
      call pix.send(order.payee, order.amount) key ("pix", uuid()) on refusal {
        call ted.send(order.payee, order.amount) key ("ted", order.id)
      }
    }
    `
  stdout = """
    pay.flow:2: handler pay is NOT safe to retry

    pay.flow:3:3: error: pix.send could be sent twice, because its key can change on a retry
      key:   ("pix", uuid())
      trace: uuid() on line 3 is random
      crash: after pix.send on line 3, once pix has accepted the call, and before the handler replies
      retry: makes a different key, so pix acts on the call a second time
      fix:   save the value from line 3 before it's used, as in `save NAME = uuid()`

    pay.flow:3:64: error: a retry could take a different branch, because `pix.send is refused` can change
      trace: pix.send on line 3 may refuse one attempt and accept another
      first: finds it true, and goes on to send ted.send
      crash: after ted.send on line 4, once ted has accepted the call, and before the handler replies
      retry: finds it false, and may carry on as if ted.send had never been sent
      harm:  pix may act on pix.send even though ted.send was sent
      fix:   give pix.send a key that can't change

    """
  expect retrycheck("-q pay.flow", [text]) == CommandResult { exit_code: 1, stdout }
}

test "a declaration holds for its own file alone" with scenarios {
  wages = `
    partner pix keeps refusals
    handler wages(batch unique id) {
      for payee in batch.payees unique cpf {
        call pix.send(payee.account, payee.amount) key ("wage", batch.id, payee.cpf) on refusal {
          return "stopped"
        }
      }
    }
    `
  prizes = `
    handler prizes(batch unique id) {
      for payee in batch.payees unique cpf {
        call pix.send(payee.account, payee.amount) key ("prize", batch.id, payee.cpf) on refusal {
          return "stopped"
        }
      }
    }
    `
  stdout = """
    wages.flow:2: handler wages is safe to retry

    prizes.flow:1: handler prizes is NOT safe to retry

    prizes.flow:3:83: error: a retry could take a different branch, because `pix.send is refused` can change
      trace: pix.send on line 3 may refuse one attempt and accept another
      first: finds it false, and goes on to send pix.send
      crash: after pix.send on line 3, once pix has accepted the call, and before the handler replies
      retry: finds it true, and may carry on as if pix.send had never been sent
      fix:   declare `partner pix keeps refusals`, if pix promises that

    """
  expect retrycheck("-q wages.flow prizes.flow", [wages, prizes])
    == CommandResult { exit_code: 1, stdout }
}

test "a fallback after a timeout is NOT safe, whatever is declared" with scenarios {
  text = `
    partner pix keeps refusals
    partner ted keeps refusals
    handler pay(order unique id) {
      call pix.send(order.payee, order.amount) key ("pix", order.id) on timeout {
        call ted.send(order.payee, order.amount) key ("ted", order.id)
      }
    }
    `
  stdout = """
    pay.flow:3: handler pay is NOT safe to retry

    pay.flow:4:66: error: a retry could take a different branch, because `pix.send times out` can change
      trace: pix.send on line 4 may time out on any attempt
      first: finds it true, and goes on to send ted.send
      crash: after ted.send on line 5, once ted has accepted the call, and before the handler replies
      retry: finds it false, and may carry on as if ted.send had never been sent
      harm:  pix may act on pix.send even though ted.send was sent
      fix:   remove `on timeout`, so that the handler is retried with the same key

    """
  expect retrycheck("-q pay.flow", [text]) == CommandResult { exit_code: 1, stdout }
}

test "a timeout block guards the calls of a refusal block that's written before it" with scenarios {
  text = `
    partner pix keeps refusals
    handler pay(order unique id) {
      call pix.send(order.payee, order.amount) key ("pix", order.id) on refusal {
        call ted.send(order.payee, order.amount) key ("ted", order.id)
      } on timeout {
        return "pending"
      }
    }
    `
  stdout = """
    pay.flow:2: handler pay is NOT safe to retry
         2  stable      request    order
         3  stable      key        pix.send ("pix", order.id)
         3  stable      condition  pix.send is refused         guards ted.send
         4  stable      key        ted.send ("ted", order.id)
         5  changeable  condition  pix.send times out          pix.send on line 3 may time out on any attempt; guards ted.send

    pay.flow:5:5: error: a retry could take a different branch, because `pix.send times out` can change
      trace: pix.send on line 3 may time out on any attempt
      first: finds it false, and goes on to send ted.send
      crash: after ted.send on line 4, once ted has accepted the call, and before the handler replies
      retry: finds it true, and may carry on as if ted.send had never been sent
      fix:   remove `on timeout`, so that the handler is retried with the same key

    """
  expect retrycheck("pay.flow", [text]) == CommandResult { exit_code: 1, stdout }
}

test "a failure block that could go on without its call's answer is refused" with scenarios {
  text = `
    handler pay(order unique id) {
      save sent = call pix.send(order.payee, order.amount) key ("pix", order.id) on refusal { }
      return sent.id
    }
    `
  stderr = """
    pay.flow:2:78: error: this block must be certain to return, since `sent` has no value after it

    """
  expect retrycheck("pay.flow", [text]) == CommandResult { exit_code: 2, stderr }
}

test "a fallback can't share its call's key, and `partner`, `timeout` and `on` can be names"
    with scenarios {
  text = `
    partner pix keeps refusals
    handler pay(order unique id) {
      let partner = order.payee
      let timeout = 30
      let on = order.date
      call pix.send(partner, order.amount, timeout) key ("pay", order.id) on refusal {
        call ted.send(partner, order.amount, on) key ("pay", order.id)
      }
    }
    `
  stdout = """
    pay.flow:2: handler pay is NOT safe to retry

    pay.flow:7:5: error: ted.send could share its key with pix.send on line 6
      key:   ("pay", order.id)
      other: ("pay", order.id)
      harm:  whichever is sent second can be ignored as a duplicate, even with no crash
      fix:   start each key with a label that no other call uses
      note:  a new key can repeat a call that's in flight, so let open requests finish first

    """
  expect retrycheck("-q pay.flow", [text]) == CommandResult { exit_code: 1, stdout }
}
