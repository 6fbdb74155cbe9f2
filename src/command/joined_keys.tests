// Runs the command on keys that are joined into one text: what joins, and what class it gets.
import server/scenarios { CommandResult }
import ../main { retrycheck }

test "keys that are joined into one text are accepted, even for a fallback" with scenarios {
  text = `
    partner pix keeps refusals

    handler pay(order unique id) {
      call pix.send(order.payee, order.amount) key ("pay-" + order.id) on refusal {
        call ted.send(order.payee, order.amount) key ("ted-" + order.id)
      }
      call ledger.fee(order.fee) key ("fee-" + order.id)
    }
    `
  stdout = """
    pay.flow:3: handler pay is safe to retry
         3  stable      request    order
         4  stable      key        pix.send ("pay-" + order.id)
         4  stable      condition  pix.send is refused             guards ted.send
         5  stable      key        ted.send ("ted-" + order.id)
         7  stable      key        ledger.fee ("fee-" + order.id)

    """
  expect retrycheck("pay.flow", [text]) == CommandResult { stdout }
}

test "a joined key may be made from values that are named, saved or cached" with scenarios {
  text = `
    handler refund(order unique id) {
      let prefix = "refund-"
      cache id = order.id
      let ref = prefix + id
      save note = "note-" + uuid()
      call pix.refund(order.amount) key (ref)
      call sms.send(order.payer) key (note)
    }
    `
  stdout = """
    refund.flow:1: handler refund is safe to retry
         1  stable      request    order
         2  stable      value      prefix
         3  stable      value      id
         4  stable      value      ref
         5  stable      value      note              saved in a checkpoint
         6  stable      key        pix.refund (ref)
         7  stable      key        sms.send (note)

    """
  expect retrycheck("refund.flow", [text]) == CommandResult { stdout }
}

test "a joined key with an unsaved uuid can change on a retry" with scenarios {
  text = `
    handler refund(order unique id) {
      let ref = "refund-" + uuid()
      call pix.refund(order.amount) key (ref)
    }
    `
  stdout = """
    nonce.flow:1: handler refund is NOT safe to retry

    nonce.flow:3:3: error: pix.refund could be sent twice, because its key can change on a retry
      key:   (ref)
      trace: ref on line 2 <- uuid() on line 2 is random
      crash: after pix.refund on line 3, once pix has accepted the call, and before the handler replies
      retry: makes a different key, so pix acts on the call a second time
      fix:   save the value from line 2 before it's used, as in `save NAME = uuid()`

    """
  expect retrycheck("-q nonce.flow", [text]) == CommandResult { exit_code: 1, stdout }
}

test "a + that doesn't start from a text doesn't join" with scenarios {
  text = `
    handler pay(order unique id) {
      call pix.send(order.amount) key ("pay", order.id + 1)
    }
    `
  stdout = """
    sum.flow:1: handler pay is NOT safe to retry

    sum.flow:2:3: error: pix.send could use one key for different requests
      key:   ("pay", order.id + 1)
      harm:  pix ignores the later one as a duplicate, even with no crash
      fix:   add order.id to the key, as a part of its own
      note:  a new key can repeat a call that's in flight, so let open requests finish first

    """
  expect retrycheck("-q sum.flow", [text]) == CommandResult { exit_code: 1, stdout }
}
