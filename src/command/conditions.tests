// Runs the command on conditions and lists that can change.
import server/scenarios { CommandResult }
import ../main { retrycheck }

test "an if on a call's unsaved answer gets a note to use `on refusal` for a fallback"
    with scenarios {
  text = `
    handler pay(order unique id) {
      let answer = call pix.send(order.amount) key ("pix-" + order.id)
      if answer.failed { call ted.send(order.amount) key ("ted-" + order.id) }
    }
    handler refund(order unique id) {
      cache answer = call card.refund(order.amount) key ("card-" + order.id)
      let done = not answer.failed
      if done { return }
      call pix.refund(order.amount) key ("refund-" + order.id)
    }
    `
  stdout = """
    fallback.flow:1: handler pay is NOT safe to retry

    fallback.flow:3:3: error: a retry could take a different branch, because `answer.failed` can change
      trace: answer.failed on line 3 <- answer on line 2 <- pix.send on line 2 may answer a retry differently
      first: finds it true, and goes on to send ted.send
      crash: after ted.send on line 3, once ted has accepted the call, and before the handler replies
      retry: finds it false, and may carry on as if ted.send had never been sent
      fix:   save the value from line 2 before it's used, as in `save NAME = call pix.send(...)`
      note:  if this tests whether pix.send failed, use `on refusal` instead, since pix may still act on a retry

    fallback.flow:5: handler refund is NOT safe to retry

    fallback.flow:8:3: error: a retry could take a different branch, because `done` can change
      trace: done on line 7 <- answer on line 6 <- card.refund on line 6 may answer a retry differently
      note:  answer is only cached, and a crash can lose a cache
      first: finds it false, and goes on to send pix.refund
      crash: after pix.refund on line 9, once pix has accepted the call, and before the handler replies
      retry: finds it true, and may carry on as if pix.refund had never been sent
      fix:   save the value from line 6 before it's used, as in `save NAME = call card.refund(...)`
      note:  if this tests whether card.refund failed, use `on refusal` instead, since card may still act on a retry

    """
  expect retrycheck("-q fallback.flow", [text]) == CommandResult { exit_code: 1, stdout }
}

test "no list or argument gets the fallback note, nor an if that tests no unsaved answer"
    with scenarios {
  text = `
    handler settle(run unique id) {
      let batch = call bank.open(run.total) key ("open", run.id)
      for n, line in batch.lines {
        call pix.send(run.amount) key ("line", run.id, n)
      }
      call bank.close(batch.id) key ("close", run.id)
      if lookup("sms_on") { call sms.send(run.phone) key ("sms", run.id) }
    }
    handler screen(order unique id) {
      save risk = call fraud.score(order.payer) key ("score", order.id)
      if risk.low { call pix.send(order.amount) key ("pay", order.id) }
    }
    `
  stdout = """
    no_note.flow:1: handler settle is NOT safe to retry

    no_note.flow:3:3: error: a retry could loop over different items, because `batch.lines` can change
      trace: batch.lines on line 3 <- batch on line 2 <- bank.open on line 2 may answer a retry differently
      crash: after pix.send on line 4, once pix has accepted the call, and before the handler replies
      retry: finds items added, gone or moved, so pix.send may be repeated or skipped
      fix:   save the value from line 2 before it's used, as in `save NAME = call bank.open(...)`

    no_note.flow:6:3: error: a retry could send bank.close with other arguments, under the same key
      trace: batch.id on line 6 <- batch on line 2 <- bank.open on line 2 may answer a retry differently
      crash: after bank.close on line 6, once bank has accepted the call, and before the handler replies
      retry: is ignored as a duplicate, and goes on with values that bank didn't use
      fix:   save the value from line 2 before it's used, as in `save NAME = call bank.open(...)`

    no_note.flow:7:3: error: a retry could take a different branch, because `lookup("sms_on")` can change
      trace: lookup("sms_on") on line 7 reads data that others can change
      first: finds it true, and goes on to send sms.send
      crash: after sms.send on line 7, once sms has accepted the call, and before the handler replies
      retry: finds it false, and may carry on as if sms.send had never been sent
      fix:   save the value from line 7 before it's used, as in `save NAME = lookup("sms_on")`

    no_note.flow:9: handler screen is safe to retry

    """
  expect retrycheck("-q no_note.flow", [text]) == CommandResult { exit_code: 1, stdout }
}

test "an if with two causes gets a fix for the first, and the note only if that's an answer"
    with scenarios {
  text = `
    handler pay(order unique id) {
      let answer = call pix.send(order.amount) key ("pix", order.id)
      if answer.failed or now() > order.cutoff {
        call ted.send(order.amount) key ("ted", order.id)
      } else {
        call sms.send(order.phone) key ("sms", order.id)
      }
      if now() > order.cutoff or answer.failed { return }
      call mail.send(order.address) key ("mail", order.id)
    }
    `
  stdout = """
    causes.flow:1: handler pay is NOT safe to retry

    causes.flow:3:3: error: a retry could take a different branch, because `answer.failed or now() > order.cutoff` can change
      trace: answer.failed or now() > order.cutoff on line 3 <- answer on line 2 <- pix.send on line 2 may answer a retry differently
      first: finds it true, and goes on to send ted.send
      crash: after ted.send on line 4, once ted has accepted the call, and before the handler replies
      retry: finds it false, and may also send sms.send on line 6
      fix:   save the value from line 2 before it's used, as in `save NAME = call pix.send(...)`
      note:  if this tests whether pix.send failed, use `on refusal` instead, since pix may still act on a retry

    causes.flow:8:3: error: a retry could take a different branch, because `now() > order.cutoff or answer.failed` can change
      trace: now() > order.cutoff or answer.failed on line 8 <- now() on line 8 reads the clock
      first: finds it false, and goes on to send mail.send
      crash: after mail.send on line 9, once mail has accepted the call, and before the handler replies
      retry: finds it true, and may carry on as if mail.send had never been sent
      fix:   save the value from line 8 before it's used, as in `save NAME = now()`

    """
  expect retrycheck("-q causes.flow", [text]) == CommandResult { exit_code: 1, stdout }
}
