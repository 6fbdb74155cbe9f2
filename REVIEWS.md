# Reviews

## 2027-01-07, at 9dfa3fa

Two bugs, both of them errors on good keys. No handler was wrongly called safe, beyond the gaps that
are listed below.

### Bugs

**1. A joined key is told from a uuid only if its fixed text is written in one piece.**

```text
handler pay(order unique id) {
  save nonce = uuid()
  call pix.send(order.amount) key (nonce)
}
handler fee(order unique id) {
  let kind = "fee"
  call ledger.fee(order.fee) key (kind + "-" + order.id)
}
```

- Right: both are safe, with exit code 0. The second key is `"fee-" + order.id`, which is accepted
  here when it's written that way, and which README.md says is told from a uuid. The ticket says that
  naming a piece first makes no difference.
- Seen: both are NOT safe, with `pix.send could share its key with ledger.fee` and the reverse, and
  exit code 1.
- `"fee" + "-" + order.id` gets the error too, though `"ted" + "-" + order.id` doesn't. So does
  `"" + order.id + "-v" + 2`, though `"" + order.id + "-v2"` doesn't.

**2. A request's field isn't cut off a joined text if it's reached through a name.**

```text
handler pay(run unique id) {
  let payer = run.payer
  for line in run.lines unique id {
    call pix.send(line.amount) key ("salary:" + run.id, "bank:" + payer.bank + ":" + line.id)
  }
}
```

- Right: safe, with exit code 0. README.md says that the request's fields can be cut off to tell
  items apart. The same key is accepted with `run.payer.bank` written out, or with all of that named.
- Seen: `pix.send could use one key for different items of the loop on line 3`, and exit code 1.
  `save payer` and `cache payer` do the same.

### For the owner to decide

Each was tried, and looks deliberate.

- **Following a fix can pay twice.** `"pay-" + order.id + "-" + order.amount` is told to
  `add order.id to the key, as a part of its own`. That changes the key of a payment in flight, which
  the ticket wants to avoid, and the report doesn't warn of it. Should it?
- **Some likely keys have no way to pass unchanged,** such as `"pay-" + order.id` beside
  `"pay-fee-" + order.id`. The error is right if an id can start with `fee-`. But its fix is to
  `start each key with a label that no other call uses`, which those two seem to do already. See the
  first question in NOTES.md.
- **A fallback under `if answer.failed` is called safe** once the answer is saved, though the first
  partner may act when a retry sends the call again.
- **A handler may go on after a failure.** A debit with an empty `on refusal { }`, and then a
  payout, is called safe, though the payout is sent without the debit.
- **Keys are compared as exact text, part by part.** `"pay-" + order.id` is told from
  `"PAY-" + order.id`, from `" pay-" + order.id` and from `("pay-", order.id)`. A partner that ignores
  case, a header that loses its leading space, or an engine that runs parts together to fill one
  header, would drop a payment.
- **`order unique amount` is believed,** so `"pay-" + order.amount` is then called safe.

### What was tried

- 12,000 random handlers with joined keys, in two loops. For 1,500 that were called safe, the keys
  were really joined, with ids that are empty or hold digits and separators, and none collided. All
  12,000 were run again with their texts split into single characters. That changed the number of
  errors in 7, and the three that were read are bug 1.
- 6,000 random handlers against the program from before the ticket. The 3,000 with no quoted text
  got identical reports, and in the others no safe handler became unsafe.
- Each example cut short at every byte, an empty file, a Latin-1 file, a folder, a pipe, one file
  named twice or through a link, and a full or closed output. Texts with accents, `#` and `}`.
- 20,000 joined keys, on four cores: 1.4 s for short ones, under 2 s in 20,000 files, and 3 to 5 s
  with 6 to 14 pieces. The slowest was 10.5 s, with 10 pieces, where the last 10,000 share a key.
  That's more than README.md's two or three, but still seconds.
