# retrycheck

retrycheck is a command that checks whether payment handlers are safe to retry.

A *handler* is a short program, in a payments provider's workflow language, that serves a request
such as a refund. It moves money by calling *partners*, such as a bank. If a handler times out, the
provider's *engine* runs it again from the top, even if it had nearly finished. Each try is an
*attempt*. So that a second attempt doesn't pay a second time, each call carries a *key*, and a
partner ignores a call whose key it has already seen.

That can go wrong in two ways. If a retry makes a different key or takes a different branch, someone
can be paid twice. If two different payments get the same key, one of them is dropped. retrycheck
reads the handlers without running them, and looks for both kinds of mistake.

## Running it

Build the program, which Stet writes to tmp/main, and give it the files to check:

    stet build
    tmp/main examples/late_save.flow

That file has this handler. It makes a random key, but only saves it after the call:

```text
# The key is saved, but only once the money has gone.
handler refund(order unique id) {
  let nonce = uuid()
  call pix.refund(order.amount) key ("refund", nonce)
  save nonce
}
```

The command prints this report:

```text
examples/late_save.flow:2: handler refund is NOT safe to retry
     2  stable      request    order
     3  changeable  value      nonce                         uuid() on line 3 is random
     4  changeable  key        pix.refund ("refund", nonce)  uuid() on line 3 is random
     5  stable      value      nonce                         saved in a checkpoint

examples/late_save.flow:4:3: error: pix.refund could be sent twice, because its key can change on a retry
  key:   ("refund", nonce)
  trace: nonce on line 3 <- uuid() on line 3 is random
  note:  nonce is saved on line 5, but that's too late
  crash: after pix.refund on line 4, once pix has accepted the call, and before the handler replies
  retry: makes a different key, so pix acts on the call a second time
  fix:   save the value from line 3 before it's used, as in `save NAME = uuid()`
```

The first line is the verdict. Below it are the handler's named values, conditions and keys, each
with its line and its class. A value is *stable* if it's the same in every attempt at a request, and
*changeable* if it may not be. Then comes each error. This one traces the key to its source, shows
the point where a crash would do harm and what the retry would then do, and suggests a fix. With
`save nonce = uuid()` on line 3, the handler is safe.

The first of these commands checks a safe handler. The second checks all the examples, and `--quiet`
leaves out the lists of values:

    tmp/main examples/payout.flow
    tmp/main --quiet examples/*.flow

Name all of a provider's files in one run, so that all of its keys are compared. The exit code is 0
if every handler is safe, 1 if any isn't, 2 if the command line or a file can't be read or
understood, and 3 if the report couldn't be written.

Before you rely on a verdict, read [what's proved](#whats-proved-and-whats-only-tested) and
[how a safe handler can still lose money](#how-a-safe-handler-can-still-lose-money).

## The workflow language

A file holds one or more handlers, each written `handler NAME(REQUEST unique FIELD) { ... }`.
Any number of declarations, `partner NAME keeps refusals`, may come before the first handler, and
nowhere else. `#` starts a comment. These are the statements:

| Statement | Meaning |
|-|-|
| `let x = VALUE` | Names a value, in memory. |
| `save x = VALUE` | A durable checkpoint. The first attempt to get here stores its value, and every attempt goes on with that one. In a loop, each pass has its own. |
| `cache x = VALUE` | The same, but a crash may lose it. |
| `save x`, `cache x` | Stores a value that has a name. `x` means the stored value until the block ends. |
| `call PARTNER.OPERATION(ARGUMENTS) key (PARTS)` | An outside effect. The partner ignores a key that it has seen. To name its answer, put `let x =`, `save x =` or `cache x =` first. |
| `call ... on refusal { ... } on timeout { ... }` | What to do if the call fails. Each block is optional, and either may come first. |
| `if VALUE { ... } else { ... }` | The `else` is optional, and may be `else if`. |
| `for ITEM in LIST unique FIELD { ... }` | With `for N, ITEM in`, N is the item's position. |
| `return`, `return VALUE` | Ends the handler. |

`unique FIELD` is optional. It's your promise that no two of the handler's requests, or no two items
of the list, have the same value there. FIELD is one name, and not a path such as `payer.cpf`.

A value is a number, a `"text"` (with no escapes), `true`, `false`, a name, a field such as
`order.payer.bank`, or `if A then B else C`. Values combine with
`+ - * / % == != < <= > >= and or not`, parentheses, and the functions `size`, `min`, `max` and
`hash`. A `+` after a text writes the value on its right out as text, and puts it at the end. The
request and constants are stable. `now()`, `random()`, `uuid()`, `lookup(...)`, which reads a
database, and a partner's answer are changeable, and so is all that's made from them without passing
through a `save`.

A name can't be given a second value, and ends with its block. Code that follows a certain `return`
is refused. Statements, and values, can each nest 1,000 deep, where an `else if` is a level.

### Calls that fail

A handler can say what to do if a call fails, in a *failure block*. A call that's sent in place of
the failed one is a *fallback*. This is examples/fallback.flow, which is safe:

```text
# Pays by TED if Pix refuses. That's only safe because Pix never goes back on a refusal.
partner pix keeps refusals

handler pay(order unique id) {
  call pix.send(order.payee, order.amount) key ("by pix", order.id) on refusal {
    call ted.send(order.payee, order.amount) key ("by ted", order.id)
  }
}
```

Without the declaration, or with `on timeout`, it's NOT safe, and the report says that
`pix may act on pix.send even though ted.send was sent`.

A call is accepted, is refused, or times out. Its blocks steer as
`if TIMED_OUT { ... } else if REFUSED { ... }` would just after it, whichever is written first, and
each is listed as a condition. A failure with no block stops the attempt, as a crash does. If the
call names its answer, each of its blocks must be certain to return, and can't use that name.

Whether a call times out is always changeable. Whether it's refused is changeable too, even if its
answer is saved, unless the call has a stable key and its own file declares that its partner keeps
refusals. That partner's answers stay changeable. So a safe handler has no call inside `on timeout`,
and none inside the `on refusal` of a call that has both blocks.

`partner`, `keeps`, `refusals`, `on`, `refusal` and `timeout` aren't reserved, so they can be names.

### Joined texts

A `+` joins when the value on its left is a quoted text, or is itself joined. The values that it
joins are the text's *pieces*. The text may be a whole key or one part, and it or its pieces may be
named, saved or cached first. Joining never changes whether a value is stable.

This is examples/payroll.flow, which is safe:

```text
# Each key is one text. A position is only digits, so the ":" shows where the run's id ends.
handler pay_salaries(run unique id) {
  call bank.debit(run.total) key ("debit:" + run.id)
  for n, line in run.lines {
    call pix.send(line.payee, line.amount) key ("salary:" + run.id + ":" + n)
  }
}
```

## What it reports

A handler is safe if it has none of these errors:

- A call has no key, or a key that can change between attempts.
- A call with a stable key has an argument that can change, even a lone timestamp. The partner
  ignores the retry, which goes on with a value that the partner never used. A `save` clears it.
- A changeable condition or list *guards* a call, which means that it decides whether the call is
  sent. That includes one that can `return` before a later call, or before the call for a later
  item. A failure block is a condition too.
- A key isn't sure to differ between requests, or between the items of a loop around its call. For
  each of those, it needs the `unique` field, the position, or a `uuid()` that's drawn for that one.
- Two calls might share a key. They need a different number of parts or, at the same position,
  different labels, different uuids, a label and a uuid, or an item's position and a label that
  isn't a string of digits. A label is a fixed text, in one piece or several, or a whole number.
  [Joined texts that are sure to differ](#which-joined-keys-are-accepted) will do too. That goes for
  calls to different partners, on opposite branches and in different handlers too.

The last two are mended by changing a key, which can repeat a call that's in flight. So they end
with a note to let open requests finish first.

A changeable value is no error if it neither reaches nor guards a call, as when it's only returned.

## What's proved, and what's only tested

The proofs start from the parsed handlers. They rest on the
[assumptions below](#what-it-assumes-of-the-engine-and-the-partners), and take each `unique` and
`keeps refusals` on trust. They also suppose that every attempt at a request runs the same handler.

If a handler is called safe, on the first line of its report, then these hold even when other
handlers in the run aren't safe:

- **Nobody is paid twice.** Each of its calls has a key, and all attempts at a request send the same
  calls, in the same order, with the same keys and the same arguments, as far as each gets.
- **No fallback pays a second time.** If a call is sent from another call's `on refusal` or
  `on timeout` block, the partner never acts on that other call, for the same request and item. A
  fallback that's written any other way, as under `if answer.failed`, isn't covered.
- **No payment is dropped.** No other call in the run ever sends one of its keys, and nor does the
  same call for another request or item. That goes for joined keys too, whatever their fields hold.

These are proved too:

- A value is classed as changeable just when it's made from the clock, randomness, a `lookup` or an
  answer, with no `save` on the way. A timeout is always changeable. A refusal is stable just when
  its partner is declared to keep refusals and its call has a stable key.
- A stable value is the same in every attempt at a request. A changeable one can differ on a retry,
  supposing that an operator's result can change with any of its operands.
- Every call is checked, even in a failure block, with all of its arguments, its whole key and each
  loop around it.
- A handler gets an error for a changeable condition or list just when one guards a call. That
  includes early returns and failure blocks.
- A handler is called safe just when no error is found in it.
- Once the command line is accepted, each file that it names is read and traced, or else the exit
  code is 2 and no report is printed. If the report can't be written, the code is 3. Otherwise the
  whole report is printed, and the code is 0 if every handler is safe, and 1 if any isn't.

To judge those claims, read what they're stated in: src/meaning.stet says what a handler means,
src/engine.stet what an attempt sends, and src/plain.stet what's stable and what's a guard. The
first three promises are at the top of src/retries.stet, src/fallbacks.stet and src/collisions.stet.
The proofs say nothing of a run that panics or never ends.

These are only tested:

- Parsing, which files are refused, and that well-chosen keys are accepted. That includes giving
  each handler the declarations of its own file, and refusing a block that could go on without its
  call's answer, or that uses it. It also includes finding the operands of a `+`, and that looking
  inside joined texts adds no error.
- That writing a fixed text in several pieces, or naming a request's field first, changes no
  verdict, within the limit of 64 pieces.
- All of a handler's report but its name and its verdict: its file and line, the list of values, and
  each error, with its place, trace, crash point, harm, fix and notes.

Besides examples, the tests run thousands of random files, of one to three handlers, on a model
engine that shares nothing with the checker or the proofs:

- A handler that's called safe must do no harm when attempts crash and overlap, and calls are refused
  or time out. Its arguments must never change. The engine really joins texts, and some of its ids
  hold the separators.
- What's printed as stable must be the same on a retry, and what's changeable must differ.
- Each printed crash point is acted out, and the retry must be able to do what the report says.

The last two suppose, as the checker does, that any path can be taken, and that an operator's result
depends on all of its operands.

Other tests do what the fixes say for a key that's missing or repeats, cut each line of a file short
to see that it hides no other, and write values with every operator and function.

## How a safe handler can still lose money

- **If you change a key while a payment is in flight, it can be paid twice,** even if both versions
  are called safe, and even if a report's fix asked for the change.
- **Keys are only compared within a run.** Two files that each use `key (order.id)` are both safe
  when they're checked apart.
- **`unique` is taken on trust.** `order unique amount` with `key (order.amount)` is called safe,
  though a second order for that amount is dropped.
- **`keeps refusals` is taken on trust.** If the partner refuses a key and later accepts it, a
  fallback that's called safe can pay twice.
- **The checker doesn't know what an answer's fields mean,** so a fallback under `if answer.failed`
  isn't known to be one. With the answer saved, it's called safe, though the partner may still act
  on the call when a retry sends it again. Write a fallback as `on refusal`. Whenever the fix for an
  `if` is to save a call's answer, the error ends with a note that says so.
- **A handler may go on after a failure.** A debit with an empty `on refusal { }`, and then a
  payout, is called safe, though the payout is sent without the debit.
- **Asking a partner's status after a timeout can pay twice.** An empty `on timeout { }`, a saved
  call that asks the status, and a fallback under `if not status.paid` are called safe. But the
  partner may act just after it says that it hasn't.
- **Labels that only look alike count as different.** `"pay-"` is told from `"PAY-"`, from `" pay-"`
  and from a copy with a zero-width space in it, and `"ação"` from the same word with combining
  accents. A partner that ignores case, or trims or normalizes keys, would drop a payment.
- **A reply isn't classed.** The list has the values with a name, and the conditions, lists and
  keys. Nothing is said of `return now()`, so a safe handler may reply differently to a retry.

A safe handler can also lose money if any of the assumptions in the next section is false.

## What it assumes of the engine and the partners

- An attempt can stop anywhere, and attempts can overlap. A retry starts from the top with the same
  request, and sends each call that it reaches, even one whose answer was saved.
- A checkpoint is written once, atomically, and is never lost. An engine that overwrites one, or
  lets two overlapping attempts both win, would make a "safe" verdict wrong.
- A partner may answer a duplicate differently, so an answer is changeable until it's saved.
- A partner didn't act on a sending that it refused. One that timed out may have been acted on, or
  may be yet. Any sending can time out.
- A partner may refuse one attempt and accept another, in either order. But if it's declared to keep
  refusals, its first decision on a key, to accept or to refuse, is final.
- Two keys are the same only if all of their parts are, compared as exact text. So the engine must
  encode the parts without ambiguity, and a partner mustn't shorten a key or forget it.
- A uuid never repeats, and never equals a label, even one that's written in pieces. `now()` and
  `random()` may repeat.
- A value is written out in a joined text as it is in a part of its own. A position is written in
  decimal digits, and all uuids are the same length, with eight hex digits at each end.

## Which joined keys are accepted

The partner sees only the text, and a field can hold anything, even your separator. So a `unique`
field, a position or a uuid identifies a request or an item only if it's clear where that piece
starts and ends.

The checker cuts pieces off both ends of the text, until it has cut that one off or has nothing else
left. It can cut off a quoted text, a number, a uuid, and a position that comes to a quoted text
with something other than a digit in it. To tell items apart, it can cut off the outer loops'
positions too, and the request's fields, even those that are reached through a name.

| Key | Accepted? |
|-|-|
| `"pay-" + order.id + "-v2"` | Yes |
| `"pay-" + nonce + order.amount`, with a saved uuid | Yes |
| `"salary:" + run.id + ":" + n` | Yes |
| `"salary:" + run.id, line.id` | Yes |
| `"salary:" + run.id + n` | No. Run 1 at position 11 has the key of run 11 at position 1. |
| `"salary:" + run.id + ":" + line.id` | No. The ids `a:b` and `c` give the key of `a` and `b:c`. |
| `"pay-" + order.id + "-" + order.amount` | No, for the same reason. |
| `order.id + "-pay"`, `"pay-" + (order.id + 1)` | No. A `+` after `order.id` doesn't join. |

Two calls' texts are compared from the front and from the back, as far as the first field or other
unknown value. On the way they have to differ in a character, a uuid or their length, where a
position may be any digits. So `"pay-" + order.id` is told from `"fee-" + order.id`, from `"pay"`
and from a uuid. It isn't told from `"pay-fee-" + order.id` or `"pay-" + order.id + "-fee"`, since
an id could start or end with the difference.

Digits beside a position count too, if it's clear where the digits end. So
`"s:" + run.id + ":leg1" + n` is told from the same with `leg2`. It isn't told from the same with
`leg11`, whose key at position 1 is that of `leg1` at position 11. A position has at least one
digit, so `":leg1" + n` is told from `":leg1"`.

A label counts the same in one piece or several. So `"dead" + "beef"` is told from a uuid, as
`"deadbeef"` is, and both `"total"` and `"to" + "tal"` are told from a position.

## Other limits

None of these makes an unsafe handler look safe.

### Needless errors, and fixes that take several rounds

- **Nothing is evaluated,** so the checker errs toward reporting. `now() * 0` is changeable, and
  `if now() > 0 then 1 else 1` gets a crash point that can't happen. Saving the value clears it. Any
  path is taken to be possible.
- **Some good joined keys are still reported.** A piece that the checker can't cut off, such as
  `1.5` or an outer item's id, hides a field beside it. And so that joining a text to itself can't
  fill memory, one of over 64 pieces is known only by 32 at each end, the first between them that
  varies, and whether the others do.
- **A position is taken to be any digits, even with a leading 0.** So a key that ends in
  `":leg1" + n` is reported beside one that ends in `":leg10" + n`, though they can't be equal.
- **A uuid in a joined text is told from a label only by its characters.** So `"" + nonce` is
  reported beside a label of only hex digits, such as `"fee"`, though `nonce` alone isn't.
- **A fix names one cause at a time.** For `if now() > cutoff or answer.failed`, it says to save
  `now()`. The fix for the answer, and its note about fallbacks, only show once that's done.

### Size and syntax

- **A run is meant for up to 20,000 calls.** More aren't refused, but every pair of keys is
  compared, so time grows with the square of the calls. 20,000 with keys such as
  `("pay_1", order.id)` take about a second on four cores, in one handler or in thousands. With
  joined keys they take two or three. On one core it's up to four times as long.
- **A very long value takes a lot of memory,** which grows with its length times its depth. An
  `if ... then ... else if` with 900 ways takes 40 to 50 MB, so one in each of 200 handlers, a 10 MB
  file, takes about 9.5 GB.
- **Only the language above is read.** SPEC.md gives no syntax, so it was defined here. To read
  another, replace src/tokens.stet and src/syntax.stet.
