// These tests run the real main on a simulated machine.
import server/scenarios { CommandResult, run_command, start_command, write_file }

const safe = `
  handler pay(order unique id) {
    call bank.debit(order.amount) key ("debit", order.id)
  }
  `

const examples = embed "../examples/"

fn with_tool(scene: fn()) {
  scenarios.run(main, autostart: false, files: [("safe.flow", safe)], scene)
}

test "a safe handler exits with 0, and its values are classified" with scenarios {
  with_tool(() => {
    expect run_command("safe.flow") == CommandResult {
      stdout: `
        safe.flow:1: handler pay is safe to retry
             1  stable      request    order
             2  stable      key        bank.debit ("debit", order.id)

        `,
    }
  })
}

test "one unsafe handler exits with 1, and --quiet leaves out the values" with scenarios {
  with_tool(() => {
    write_file("sms.flow", `handler notify(r) { call sms.send(r.phone) }`)
    expect run_command("--quiet safe.flow sms.flow") == CommandResult {
      exit_code: 1,
      stdout: """
        safe.flow:1: handler pay is safe to retry

        sms.flow:1: handler notify is NOT safe to retry

        sms.flow:1:21: error: sms.send could be sent twice, because it has no key
          crash: after sms.send on line 1, once sms has accepted the call, and before the handler replies
          retry: sends it again, and sms can't tell that it's a duplicate
          fix:   add `key (...)`, with a label for this call and the request's unique field

        """,
    }
  })
}

test "a key that's shared across files makes both handlers unsafe" with scenarios {
  with_tool(() => {
    write_file("twin.flow", safe.replace("pay", "charge"))
    checked = run_command("-q safe.flow twin.flow")
    expect checked.exit_code == 1
    expect checked.stdout.lines().filter(line => line.contains(".flow")) == [
      "safe.flow:1: handler pay is NOT safe to retry",
      "safe.flow:2:3: error: bank.debit could share its key with bank.debit in handler charge, at twin.flow:2",
      "twin.flow:1: handler charge is NOT safe to retry",
      "twin.flow:2:3: error: bank.debit could share its key with bank.debit in handler pay, at safe.flow:2",
    ]
  })
}

test "each example gets the verdict that its comment describes" with scenarios {
  with_tool(() => {
    for (name, contents) in examples { write_file(name, contents) }
    expect run_command("-q payout.flow")
      == CommandResult { stdout: "payout.flow:2: handler pay_sellers is safe to retry\n" }
    checked = run_command("-q late_save.flow mistakes.flow")
    expect checked.exit_code == 1
    expect checked.stdout.lines().filter(line => line.contains(": error: ")) == [
      "late_save.flow:4:3: error: pix.refund could be sent twice, because its key can change on a retry",
      "mistakes.flow:3:3: error: a retry could take a different branch, because `now() < order.cutoff` can change",
      "mistakes.flow:13:5: error: pix.send could use one key for different items of the loop on line 12",
      "mistakes.flow:20:3: error: a retry could send bank.debit with other arguments, under the same key",
      "mistakes.flow:21:3: error: bank.debit could share its key with bank.debit on line 20",
    ]
  })
}

test "a file that can't be read or understood exits with 2, and nothing is reported"
    with scenarios {
  with_tool(() => {
    write_file("empty.flow", "")
    write_file("bad.flow", "handler h(r) \{\n  let a = b\n\}")
    write_file("binary.flow", [u8(0xff)])
    for (arguments, stderr) in [
      ("safe.flow gone.flow", "retrycheck: \"gone.flow\": no such file or folder\n"),
      ("empty.flow", "empty.flow:1:1: error: expected `handler`, but found the end of the file\n"),
      ("safe.flow bad.flow", "bad.flow:2:11: error: nothing is named `b` here\n"),
      ("binary.flow", "retrycheck: \"binary.flow\": it isn't UTF-8 text\n"),
    ] {
      expect run_command(arguments) == CommandResult { exit_code: 2, stderr }
    }
  })
}

test "at least one file is needed" with scenarios {
  with_tool(() => {
    expect run_command("").exit_code == 2
    expect run_command("--help").stdout.contains("usage")
  })
}

test "a report that nobody reads exits with 3" with scenarios {
  with_tool(() => {
    process = start_command("safe.flow")
    process.close_output()
    expect process.wait_for_exit(1m) == 3
  })
}
