# Reviews

## 2027-01-07, at 9dfa3fa

Two bugs, both of them errors on good keys. No handler was wrongly called safe, beyond the gaps that
are listed below.

### Bugs

**1. A joined key is told from a uuid only if its fixed text is written in one piece.**

```text
handler pay(order unique id) {
  save nonce = uuid()
  call pix.send(order.amount) key (nonce)
}
handler fee(order unique id) {
  let kind = "fee"
  call ledger.fee(order.fee) key (kind + "-" + order.id)
}
```

- Right: both are safe, with exit code 0. The second key is `"fee-" + order.id`, which is accepted
  here when it's written that way, and which README.md says is told from a uuid. The ticket says that
  naming a piece first makes no difference.
- Seen: both are NOT safe, with `pix.send could share its key with ledger.fee` and the reverse, and
  exit code 1.
- `"fee" + "-" + order.id` gets the error too, though `"ted" + "-" + order.id` doesn't. So does
  `"" + order.id + "-v" + 2`, though `"" + order.id + "-v2"` doesn't.

**2. A request's field isn't cut off a joined text if it's reached through a name.**

```text
handler pay(run unique id) {
  let payer = run.payer
  for line in run.lines unique id {
    call pix.send(line.amount) key ("salary:" + run.id, "bank:" + payer.bank + ":" + line.id)
  }
}
```

- Right: safe, with exit code 0. README.md says that the request's fields can be cut off to tell
  items apart. The same key is accepted with `run.payer.bank` written out, or with all of that named.
- Seen: `pix.send could use one key for different items of the loop on line 3`, and exit code 1.
  `save payer` and `cache payer` do the same.

### For the owner to decide

Each was tried, and looks deliberate.

- **Following a fix can pay twice.** `"pay-" + order.id + "-" + order.amount` is told to
  `add order.id to the key, as a part of its own`. That changes the key of a payment in flight, which
  the ticket wants to avoid, and the report doesn't warn of it. Should it?
- **Some likely keys have no way to pass unchanged,** such as `"pay-" + order.id` beside
  `"pay-fee-" + order.id`. The error is right if an id can start with `fee-`. But its fix is to
  `start each key with a label that no other call uses`, which those two seem to do already. See the
  first question in NOTES.md.
- **A fallback under `if answer.failed` is called safe** once the answer is saved, though the first
  partner may act when a retry sends the call again.
- **A handler may go on after a failure.** A debit with an empty `on refusal { }`, and then a
  payout, is called safe, though the payout is sent without the debit.
- **Keys are compared as exact text, part by part.** `"pay-" + order.id` is told from
  `"PAY-" + order.id`, from `" pay-" + order.id` and from `("pay-", order.id)`. A partner that ignores
  case, a header that loses its leading space, or an engine that runs parts together to fill one
  header, would drop a payment.
- **`order unique amount` is believed,** so `"pay-" + order.amount` is then called safe.

### What was tried

- 12,000 random handlers with joined keys, in two loops. For 1,500 that were called safe, the keys
  were really joined, with ids that are empty or hold digits and separators, and none collided. All
  12,000 were run again with their texts split into single characters. That changed the number of
  errors in 7, and the three that were read are bug 1.
- 6,000 random handlers against the program from before the ticket. The 3,000 with no quoted text
  got identical reports, and in the others no safe handler became unsafe.
- Each example cut short at every byte, an empty file, a Latin-1 file, a folder, a pipe, one file
  named twice or through a link, and a full or closed output. Texts with accents, `#` and `}`.
- 20,000 joined keys, on four cores: 1.4 s for short ones, under 2 s in 20,000 files, and 3 to 5 s
  with 6 to 14 pieces. The slowest was 10.5 s, with 10 pieces, where the last 10,000 share a key.
  That's more than README.md's two or three, but still seconds.

## 2027-01-07, a second review, at dc19e4c

One more bug, a small one, and again an error on a good key. The code hasn't changed since the review
above, and both of its bugs are still there.

### Bug

**3. Two calls aren't told apart by a digit that stands beside a position.**

```text
handler pay(run unique id) {
  for n, line in run.lines {
    call bank.debit(line.amount) key ("salary:" + run.id + ":leg1" + n)
    call pix.send(line.amount) key ("salary:" + run.id + ":leg2" + n)
  }
}
```

- Right: safe, with exit code 0. Whatever the id and the position are, the digits at the end of one
  key start with 1, and those of the other with 2. The ticket says that quoted texts can tell one
  call from another, and README.md accepts texts that differ in a character before a field is reached.
- Seen: `pix.send could share its key with bank.debit on line 3`, and exit code 1.
- With `legA` and `legB`, or with `leg1:` and `leg2:`, it's accepted. `"s:" + n + "1:" + run.id`
  beside `"s:" + n + "2:" + run.id` gets the error too.

### For the owner to decide

Each was tried.

- **A report's own fix can lead to a fallback that pays twice.** With `let answer = call pix.send...`
  and `if answer.failed { call ted.send... }`, the fix is to save the answer. That makes it the
  handler that the first review found to be called safe. Should the fix point to `on refusal`?
- **A fallback after a timeout is called safe if it asks first.** README.md says that such a
  fallback isn't covered, but the report gives no warning. Pix may act just after it says "not paid",
  and then this pays twice:

  ```text
  call pix.send(order.amount) key ("pix-" + order.id) on timeout { }
  save status = call pix.status(order.id) key ("status-" + order.id)
  if not status.paid { call ted.send(order.amount) key ("ted-" + order.id) }
  ```

- **Labels that look the same can count as different.** `"pay-"` is told from a copy with a
  zero-width space or a soft hyphen in it, and `"ação-"` from the same word with combining accents.
  A partner that strips or normalizes those would drop a payment.
- **A long `if ... then ... else if` value takes a lot of memory.** With a table of 900 banks in
  each handler, 50 handlers take 2.4 GB, and 200 (a 10 MB file) take 9.5 GB and 12 s. With 300 banks,
  500 handlers take 3 GB. All are within README.md's limits, which say nothing of memory.

### What was tried

- 4,000 random files with branches, returns, failure blocks, answers and every operator, against the
  program from before the ticket. The 2,000 with quoted texts but no join got identical reports. In
  all of them the list of values was identical, and no safe handler became unsafe.
- The same files on one line, with a BOM, CR LF and comments, and split into files in reverse order:
  no verdict changed. With one token damaged, none panicked, and each refusal was worded as before.
- About 50 handlers with joined keys, written by hand, with digits, uuids and empty texts beside
  positions. Notes on late and repeated saves, calls over several lines, and the order of errors in
  a handler of 5,000 calls.
- Options in odd places, file names with a line break or in Latin-1, UTF-16, lone CRs, and control
  characters in comments and texts.
- The deepest value inside the deepest loops, fallbacks and `else if`s: 0.2 s each. 20,000 joined
  keys with named prefixes, or in two loops: 3 to 7 s. Two unlikely runs were slower: 32 s for keys
  that share a prefix of 60 pieces, and 25 s for 100,000 handlers with no calls.
