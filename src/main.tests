// These tests run the real main on a simulated machine. Those here are about its command line, its
// files and its exit codes. Those about what it reports are in command/, by subject.
import server/scenarios { CommandResult, run_command, start_command, write_file }

pub const safe = `
  handler pay(order unique id) {
    call bank.debit(order.amount) key ("debit", order.id)
  }
  `

const examples = embed "../examples/"

fn with_tool(scene: fn()) {
  scenarios.run(main, autostart: false, files: [("safe.flow", safe)], scene)
}

// Runs the command once. The files that it names hold these texts, in order.
pub fn retrycheck(arguments: Str, texts: [Str]) -> CommandResult {
  names = arguments.words().filter(word => not word.starts_with("-"))
  var ended: CommandResult? = none
  with_tool(() => {
    for at, name in names { write_file(name, texts[at]) }
    ended = run_command(arguments)
  })

  ended else panic("the command never ran")
}

test "a safe handler exits with 0, and its values are classified" with scenarios {
  stdout = """
    safe.flow:1: handler pay is safe to retry
         1  stable      request    order
         2  stable      key        bank.debit ("debit", order.id)

    """
  expect retrycheck("safe.flow", [safe]) == CommandResult { stdout }
}

test "one unsafe handler exits with 1, and --quiet leaves out the values" with scenarios {
  sms = `handler notify(r) { call sms.send(r.phone) }`
  stdout = """
    safe.flow:1: handler pay is safe to retry

    sms.flow:1: handler notify is NOT safe to retry

    sms.flow:1:21: error: sms.send could be sent twice, because it has no key
      crash: after sms.send on line 1, once sms has accepted the call, and before the handler replies
      retry: sends it again, and sms can't tell that it's a duplicate
      fix:   add `key (...)`, with a label for this call and the request's unique field

    """
  expect retrycheck("--quiet safe.flow sms.flow", [safe, sms])
    == CommandResult { exit_code: 1, stdout }
}

test "each example gets the verdict that its comment describes" with scenarios {
  with_tool(() => {
    for (name, contents) in examples { write_file(name, contents) }
    expect run_command("-q payout.flow")
      == CommandResult { stdout: "payout.flow:2: handler pay_sellers is safe to retry\n" }
    expect run_command("-q fallback.flow")
      == CommandResult { stdout: "fallback.flow:4: handler pay is safe to retry\n" }
    expect run_command("-q payroll.flow")
      == CommandResult { stdout: "payroll.flow:2: handler pay_salaries is safe to retry\n" }
    expect run_command("-q payout.flow fallback.flow payroll.flow").exit_code == 0
    checked = run_command("-q late_save.flow mistakes.flow")
    expect checked.exit_code == 1
    expect checked.stdout.lines().filter(line => line.contains(": error: ")) == [
      "late_save.flow:4:3: error: pix.refund could be sent twice, because its key can change on a retry",
      "mistakes.flow:3:3: error: a retry could take a different branch, because `now() < order.cutoff` can change",
      "mistakes.flow:13:5: error: pix.send could use one key for different items of the loop on line 12",
      "mistakes.flow:20:3: error: a retry could send bank.debit with other arguments, under the same key",
      "mistakes.flow:21:3: error: bank.debit could share its key with bank.debit on line 20",
    ]
  })
}

test "a file that can't be read or understood exits with 2, and nothing is reported"
    with scenarios {
  with_tool(() => {
    write_file("empty.flow", "")
    write_file("bad.flow", "handler h(r) \{\n  let a = b\n\}")
    write_file("binary.flow", [u8(0xff)])
    for (arguments, stderr) in [
      ("safe.flow gone.flow", "retrycheck: \"gone.flow\": no such file or folder\n"),
      ("empty.flow", "empty.flow:1:1: error: expected `handler`, but found the end of the file\n"),
      ("safe.flow bad.flow", "bad.flow:2:11: error: nothing is named `b` here\n"),
      ("binary.flow", "retrycheck: \"binary.flow\": it isn't UTF-8 text\n"),
    ] {
      expect run_command(arguments) == CommandResult { exit_code: 2, stderr }
    }
  })
}

test "two handlers with one name exit with 2, even in different files" with scenarios {
  by_ted = `
    handler pay(order unique id) {
      call ted.send(order.amount) key ("ted", order.id)
    }
    `
  by_pix = `
    handler pay(order unique id) {
      call pix.send(order.amount) key ("pix", order.id)
    }
    `
  stderr = "new.flow:1:9: error: there's already a handler `pay`, at old.flow:1\n"
  expect retrycheck("old.flow new.flow", [by_ted, by_pix]) == CommandResult { exit_code: 2, stderr }
}

test "at least one file is needed" with scenarios {
  with_tool(() => {
    expect run_command("").exit_code == 2
    expect run_command("--help").stdout.contains("usage")
  })
}

test "a report that nobody reads exits with 3" with scenarios {
  with_tool(() => {
    process = start_command("safe.flow")
    process.close_output()
    expect process.wait_for_exit(1m) == 3
  })
}
