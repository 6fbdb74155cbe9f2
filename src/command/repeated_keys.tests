// Runs the command on keys that one call might repeat for different requests or items.
import server/scenarios { CommandResult }
import ../main { retrycheck }

test "a payroll's key may be joined from the run's id and a position" with scenarios {
  text = `
    handler payroll(run unique id) {
      for n, line in run.lines unique id {
        call pix.send(line.payee, line.amount) key ("salary:" + run.id + ":" + n)
        call sms.send(line.payee) key ("told:" + run.id, line.id)
      }
    }
    `
  stdout = """
    payroll.flow:1: handler payroll is safe to retry
         1  stable      request    run
         2  stable      list       run.lines                                guards pix.send
         2  stable      value      n
         2  stable      value      line
         3  stable      key        pix.send ("salary:" + run.id + ":" + n)
         4  stable      key        sms.send ("told:" + run.id, line.id)

    """
  expect retrycheck("payroll.flow", [text]) == CommandResult { stdout }
}

test "a request's field can't hide an item, even if it's reached through a name" with scenarios {
  text = `
    handler salary(run unique id) {
      let payer = run.payer
      for line in run.lines unique id {
        call pix.send(line.amount) key ("salary:" + run.id, "bank:" + payer.bank + ":" + line.id)
      }
    }
    handler bonus(run unique id) {
      save payer = run.payer
      for line in run.lines unique id {
        call pix.send(line.amount) key ("bonus:" + run.id, "bank:" + payer.bank + ":" + line.id)
      }
    }
    handler pension(run unique id) {
      cache payer = run.payer
      for line in run.lines unique id {
        call pix.send(line.amount) key ("pension:" + run.id, "bank:" + payer.bank + ":" + line.id)
      }
    }
    `
  stdout = """
    named.flow:1: handler salary is safe to retry

    named.flow:7: handler bonus is safe to retry

    named.flow:13: handler pension is safe to retry

    """
  expect retrycheck("-q named.flow", [text]) == CommandResult { stdout }
}

test "a joined key that doesn't identify the request or the item is an error" with scenarios {
  text = `
    handler pay(order unique id) {
      call pix.send(order.amount) key ("pay-" + order.amount)
      for line in order.lines unique id {
        call stock.take(line.sku) key ("take-" + order.id)
      }
    }
    `
  stdout = """
    lacks.flow:1: handler pay is NOT safe to retry

    lacks.flow:2:3: error: pix.send could use one key for different requests
      key:   ("pay-" + order.amount)
      harm:  pix ignores the later one as a duplicate, even with no crash
      fix:   add order.id to the key, as a part of its own
      note:  a new key can repeat a call that's in flight, so let open requests finish first

    lacks.flow:4:5: error: stock.take could use one key for different items of the loop on line 3
      key:   ("take-" + order.id)
      harm:  stock ignores the later one as a duplicate, even with no crash
      fix:   add line.id to the key, as a part of its own
      note:  a new key can repeat a call that's in flight, so let open requests finish first

    """
  expect retrycheck("-q lacks.flow", [text]) == CommandResult { exit_code: 1, stdout }
}

test "a fix that changes a stable key warns of the calls in flight" with scenarios {
  text = `
    handler pay(order unique id) {
      call pix.send(order.amount) key ("pay-" + order.id + "-" + order.amount)
      call ledger.fee(order.fee) key ("ledger", order.id)
      call ledger.tax(order.tax) key ("ledger", order.id)
      call sms.send(order.phone)
    }
    `
  stdout = """
    rekey.flow:1: handler pay is NOT safe to retry

    rekey.flow:2:3: error: pix.send could use one key for different requests
      key:   ("pay-" + order.id + "-" + order.amount)
      harm:  pix ignores the later one as a duplicate, even with no crash
      fix:   add order.id to the key, as a part of its own
      note:  a new key can repeat a call that's in flight, so let open requests finish first

    rekey.flow:4:3: error: ledger.tax could share its key with ledger.fee on line 3
      key:   ("ledger", order.id)
      other: ("ledger", order.id)
      harm:  whichever is sent second can be ignored as a duplicate, even with no crash
      fix:   start each key with a label that no other call uses
      note:  a new key can repeat a call that's in flight, so let open requests finish first

    rekey.flow:5:3: error: sms.send could be sent twice, because it has no key
      crash: after sms.send on line 5, once sms has accepted the call, and before the handler replies
      retry: sends it again, and sms can't tell that it's a duplicate
      fix:   add `key (...)`, with a label for this call and the request's unique field

    """
  expect retrycheck("-q rekey.flow", [text]) == CommandResult { exit_code: 1, stdout }
}

test "a uuid that's saved for an item identifies it and its request, but no inner item"
    with scenarios {
  text = `
    handler split(batch) {
      for sale in batch.sales {
        save nonce = uuid()
        for n, seller in sale.sellers {
          call pix.send(seller.amount) key ("split", nonce, n)
          call ledger.post(seller.amount) key ("post", nonce)
          call sms.send(seller.phone)
        }
      }
      call mail.send(batch.owner) key ("mail", batch.id)
    }
    `
  stdout = """
    splits.flow:1: handler split is NOT safe to retry

    splits.flow:6:7: error: ledger.post could use one key for different items of the loop on line 4
      key:   ("post", nonce)
      harm:  ledger ignores the later one as a duplicate, even with no crash
      fix:   add n to the key, as a part of its own
      note:  a new key can repeat a call that's in flight, so let open requests finish first

    splits.flow:7:7: error: sms.send could be sent twice, because it has no key
      crash: after sms.send on line 7, once sms has accepted the call, and before the handler replies
      retry: sends it again, and sms can't tell that it's a duplicate
      fix:   add `key (...)`, with a label for this call and the request's unique field
      fix:   declare `unique FIELD` after the list, and add that field of sale to the key, as a part of its own
      fix:   add n to the key, as a part of its own

    splits.flow:10:3: error: mail.send could use one key for different requests
      key:   ("mail", batch.id)
      harm:  mail ignores the later one as a duplicate, even with no crash
      fix:   declare `batch unique FIELD`, and add that field to the key, as a part of its own
      note:  a new key can repeat a call that's in flight, so let open requests finish first

    """
  expect retrycheck("-q splits.flow", [text]) == CommandResult { exit_code: 1, stdout }
}

test "a request's id doesn't identify it if it can run into a position or another id"
    with scenarios {
  text = `
    handler salary(run unique id) {
      for n, line in run.lines unique id {
        call bank.debit(line.amount) key ("debit:" + run.id + n)
        call pix.send(line.amount) key ("salary:" + run.id + ":" + line.id)
      }
    }
    `
  stdout = """
    blur.flow:1: handler salary is NOT safe to retry

    blur.flow:3:5: error: bank.debit could use one key for different requests
      key:   ("debit:" + run.id + n)
      harm:  bank ignores the later one as a duplicate, even with no crash
      fix:   add run.id to the key, as a part of its own
      note:  a new key can repeat a call that's in flight, so let open requests finish first

    blur.flow:4:5: error: pix.send could use one key for different requests
      key:   ("salary:" + run.id + ":" + line.id)
      harm:  pix ignores the later one as a duplicate, even with no crash
      fix:   add run.id to the key, as a part of its own
      note:  a new key can repeat a call that's in flight, so let open requests finish first

    """
  expect retrycheck("-q blur.flow", [text]) == CommandResult { exit_code: 1, stdout }
}
