// Runs the command on keys that two different calls might share.
import server/scenarios { CommandResult }
import ../main { retrycheck, safe }

test "a key that's shared across files makes both handlers unsafe" with scenarios {
  checked = retrycheck("-q safe.flow twin.flow", [safe, safe.replace("pay", "charge")])
  expect checked.exit_code == 1
  expect checked.stdout.lines().filter(line => line.contains(".flow")) == [
    "safe.flow:1: handler pay is NOT safe to retry",
    "safe.flow:2:3: error: bank.debit could share its key with bank.debit in handler charge, at twin.flow:2",
    "twin.flow:1: handler charge is NOT safe to retry",
    "twin.flow:2:3: error: bank.debit could share its key with bank.debit in handler pay, at safe.flow:2",
  ]
}

test "joined keys are compared across files, and with keys that are in parts" with scenarios {
  charge = `
    handler charge(order unique id) {
      call card.charge(order.amount) key ("charge-" + order.id + "-v2")
      call mail.send(order.payer) key ("receipt", order.id)
    }
    `
  cancel = `
    handler cancel(order unique ref) {
      call card.void(order.amount) key ("void-" + order.ref)
    }
    `
  stdout = """
    charge.flow:1: handler charge is safe to retry

    cancel.flow:1: handler cancel is safe to retry

    """
  expect retrycheck("-q charge.flow cancel.flow", [charge, cancel]) == CommandResult { stdout }
}

test "a label that's written in pieces is told from a uuid" with scenarios {
  text = `
    handler pay(order unique id) {
      save nonce = uuid()
      call pix.send(order.amount) key (nonce)
    }
    handler fee(order unique id) {
      let kind = "fee"
      call ledger.fee(order.fee) key (kind + "-" + order.id)
      call ledger.add(order.tax) key ("a" + "d" + "d" + "-" + order.id)
    }
    handler refund(order unique id) {
      save nonce = uuid()
      call pix.refund(order.amount) key ("refund", nonce)
      call ledger.refund(order.amount) key ("refund", "" + order.id + "-v" + 2)
    }
    `
  stdout = """
    pieces.flow:1: handler pay is safe to retry

    pieces.flow:5: handler fee is safe to retry

    pieces.flow:10: handler refund is safe to retry

    """
  expect retrycheck("-q pieces.flow", [text]) == CommandResult { stdout }
}

test "hex digits in pieces could start a uuid, and an item's named field hides its id"
    with scenarios {
  text = `
    handler pay(order unique id) {
      save nonce = uuid()
      call pix.send(order.amount) key (nonce)
      call ledger.fee(order.fee) key ("f" + "ee" + order.id)
    }
    handler salary(run unique id) {
      for line in run.lines unique id {
        let payee = line.payee
        call pix.send(line.amount) key ("salary:" + run.id, "bank:" + payee.bank + ":" + line.id)
      }
    }
    `
  stdout = """
    still_bad.flow:1: handler pay is NOT safe to retry

    still_bad.flow:4:3: error: ledger.fee could share its key with pix.send on line 3
      key:   ("f" + "ee" + order.id)
      other: (nonce)
      harm:  whichever is sent second can be ignored as a duplicate, even with no crash
      fix:   start each key with a label that no other call uses
      note:  a new key can repeat a call that's in flight, so let open requests finish first

    still_bad.flow:6: handler salary is NOT safe to retry

    still_bad.flow:9:5: error: pix.send could use one key for different items of the loop on line 7
      key:   ("salary:" + run.id, "bank:" + payee.bank + ":" + line.id)
      harm:  pix ignores the later one as a duplicate, even with no crash
      fix:   add line.id to the key, as a part of its own
      note:  a new key can repeat a call that's in flight, so let open requests finish first

    """
  expect retrycheck("-q still_bad.flow", [text]) == CommandResult { exit_code: 1, stdout }
}

test "a digit beside a position tells two calls apart" with scenarios {
  text = `
    handler pay(run unique id) {
      for n, line in run.lines {
        call bank.debit(line.amount) key ("salary:" + run.id + ":leg1" + n)
        call pix.send(line.amount) key ("salary:" + run.id + ":leg2" + n)
      }
    }
    handler prize(run unique id) {
      for n, line in run.lines {
        call bank.debit(line.amount) key ("s:" + n + "1:" + run.id)
        call pix.send(line.amount) key ("s:" + n + "2:" + run.id)
      }
    }
    `
  stdout = """
    legs.flow:1: handler pay is safe to retry

    legs.flow:7: handler prize is safe to retry

    """
  expect retrycheck("-q legs.flow", [text]) == CommandResult { stdout }
}

test "two calls may share a key if a position could make up for their different digits"
    with scenarios {
  text = `
    handler pay(run unique id) {
      for n, line in run.lines {
        call bank.debit(line.amount) key ("salary:" + run.id + ":leg1" + n)
        call pix.send(line.amount) key ("salary:" + run.id + ":leg11" + n)
      }
    }
    `
  stdout = """
    bad_legs.flow:1: handler pay is NOT safe to retry

    bad_legs.flow:4:5: error: pix.send could share its key with bank.debit on line 3
      key:   ("salary:" + run.id + ":leg11" + n)
      other: ("salary:" + run.id + ":leg1" + n)
      harm:  whichever is sent second can be ignored as a duplicate, even with no crash
      fix:   start each key with a label that no other call uses
      note:  a new key can repeat a call that's in flight, so let open requests finish first

    """
  expect retrycheck("-q bad_legs.flow", [text]) == CommandResult { exit_code: 1, stdout }
}

test "a label is told from a position unless it's all digits" with scenarios {
  text = `
    handler salary(run unique id) {
      call bank.debit(run.total) key ("salary", run.id, "total")
      for n, line in run.lines {
        call pix.send(line.amount) key ("salary", run.id, n)
      }
      call ledger.fee(run.fee) key ("salary", run.id, "f" + "ee")
    }
    handler bonus(run unique id) {
      call bank.debit(run.total) key ("bonus", run.id, "999")
      for n, line in run.lines {
        call pix.send(line.amount) key ("bonus", run.id, n)
      }
    }
    `
  stdout = """
    total.flow:1: handler salary is safe to retry

    total.flow:8: handler bonus is NOT safe to retry

    total.flow:11:5: error: pix.send could share its key with bank.debit on line 9
      key:   ("bonus", run.id, n)
      other: ("bonus", run.id, "999")
      harm:  whichever is sent second can be ignored as a duplicate, even with no crash
      fix:   start each key with a label that no other call uses
      note:  a new key can repeat a call that's in flight, so let open requests finish first

    """
  expect retrycheck("-q total.flow", [text]) == CommandResult { exit_code: 1, stdout }
}

test "a label of hex digits is told from a uuid, but a uuid isn't told from itself" with scenarios {
  text = `
    handler pay(order unique id) {
      save nonce = uuid()
      call ledger.fee(order.fee) key (order.id, "fee")
      call pix.send(order.amount) key (order.id, nonce)
      call ledger.add(order.tax) key (order.id, "a" + "dd")
      call sms.send(order.phone) key (order.id, nonce)
    }
    `
  stdout = """
    hex.flow:1: handler pay is NOT safe to retry

    hex.flow:6:3: error: sms.send could share its key with pix.send on line 4
      key:   (order.id, nonce)
      other: (order.id, nonce)
      harm:  whichever is sent second can be ignored as a duplicate, even with no crash
      fix:   start each key with a label that no other call uses
      note:  a new key can repeat a call that's in flight, so let open requests finish first

    """
  expect retrycheck("-q hex.flow", [text]) == CommandResult { exit_code: 1, stdout }
}

test "two joined keys may be shared if an id could start with their difference" with scenarios {
  pay = `
    handler pay(order unique id) {
      call pix.send(order.amount) key ("pay-" + order.id)
    }
    `
  fee = `
    handler fee(order unique id) {
      call ledger.fee(order.fee) key ("pay-fee-" + order.id)
    }
    `
  stdout = """
    pay.flow:1: handler pay is NOT safe to retry

    pay.flow:2:3: error: pix.send could share its key with ledger.fee in handler fee, at fee.flow:2
      key:   ("pay-" + order.id)
      other: ("pay-fee-" + order.id)
      harm:  whichever is sent second can be ignored as a duplicate, even with no crash
      fix:   start each key with a label that no other call uses
      note:  a new key can repeat a call that's in flight, so let open requests finish first

    fee.flow:1: handler fee is NOT safe to retry

    fee.flow:2:3: error: ledger.fee could share its key with pix.send in handler pay, at pay.flow:2
      key:   ("pay-fee-" + order.id)
      other: ("pay-" + order.id)
      harm:  whichever is sent second can be ignored as a duplicate, even with no crash
      fix:   start each key with a label that no other call uses
      note:  a new key can repeat a call that's in flight, so let open requests finish first

    """
  expect retrycheck("-q pay.flow fee.flow", [pay, fee]) == CommandResult { exit_code: 1, stdout }
}
