# retrycheck

Checks that payment handlers are safe to retry. It traces where each deduplication key comes from,
classes every value, condition and key as stable or changeable between attempts, and shows the crash
point at which a retry could send twice or take a different branch.

## Running it

    stet build                      # builds the program, as tmp/main
    tmp/main examples/payout.flow   # a safe handler
    tmp/main --quiet examples/*.flow

Name all of a provider's files in one run, since keys are only compared within a run. `--quiet`
leaves out the list of values. The exit code is 0 if every handler is safe, 1 if any isn't, 2 if the
command line or a file can't be read or understood, and 3 if the report couldn't be written.

For examples/late_save.flow:

```text
# The key is saved, but only once the money has gone.
handler refund(order unique id) {
  let nonce = uuid()
  call pix.refund(order.amount) key ("refund", nonce)
  save nonce
}
```

it prints:

```text
examples/late_save.flow:2: handler refund is NOT safe to retry
     2  stable      request    order
     3  changeable  value      nonce                         uuid() on line 3 is random
     4  changeable  key        pix.refund ("refund", nonce)  uuid() on line 3 is random
     5  stable      value      nonce                         saved in a checkpoint

examples/late_save.flow:4:3: error: pix.refund could be sent twice, because its key can change on a retry
  key:   ("refund", nonce)
  trace: nonce on line 3 <- uuid() on line 3 is random
  note:  nonce is saved on line 5, but that's too late
  crash: after pix.refund on line 4, once pix has accepted the call, and before the handler replies
  retry: makes a different key, so pix acts on the call a second time
  fix:   save the value from line 3 before it's used, as in `save NAME = uuid()`
```

## What it reports

A handler is safe if it has none of these errors:

- A call has no key, or a key that can change between attempts.
- A changeable condition or list guards a call. That includes one that can `return` before a later
  call, or before the call for a later item.
- A key isn't sure to differ between requests, or between the items of a loop around its call. For
  each of those, it needs the `unique` field, the position, or a `uuid()` that's drawn for that one.
- Two calls might share a key. They need a different number of parts or, at the same position,
  different labels, different uuids, or a label and a uuid. A label is a text or a whole number.

A changeable argument under a stable key is a warning, and doesn't affect the exit code.

Nothing is evaluated, so the checker errs toward reporting. `now() * 0` is changeable, any path is
taken to be possible, and `"pay-" + order.id` isn't known to identify a request: write
`("pay", order.id)`.

## The workflow language

A file holds one or more handlers, each written `handler NAME(REQUEST unique FIELD) { ... }`.
`#` starts a comment. These are the statements:

| Statement | Meaning |
|-|-|
| `let x = VALUE` | Names a value, in memory. |
| `save x = VALUE` | A durable checkpoint. The first attempt to get here stores its value, and every attempt goes on with that one. In a loop, each pass has its own. |
| `cache x = VALUE` | The same, but a crash may lose it. |
| `save x`, `cache x` | Stores a value that has a name. `x` means the stored value until the block ends. |
| `call PARTNER.OPERATION(ARGUMENTS) key (PARTS)` | An outside effect. The partner ignores a key that it has seen. To name its answer, put `let x =`, `save x =` or `cache x =` first. |
| `if VALUE { ... } else { ... }` | The `else` is optional, and may be `else if`. |
| `for ITEM in LIST unique FIELD { ... }` | With `for N, ITEM in`, N is the item's position. |
| `return`, `return VALUE` | Ends the handler. |

`unique FIELD` is optional. It's your promise that no two of the handler's requests, or no two items
of the list, have the same value there.

A value is a number, a `"text"` (with no escapes), `true`, `false`, a name, a field such as
`order.payer.bank`, or `if A then B else C`. Values combine with `+ - * / % == != < <= > >= and or
not`, parentheses, and the functions `size`, `min`, `max` and `hash`. The request and constants are
stable. `now()`, `random()`, `uuid()`, `lookup(...)`, which reads a database, and a partner's answer
are changeable, and so is all that's made from them without passing through a `save`.

A name can't be given a second value, and ends with its block. Code that follows a certain `return`
is refused. Statements, and values, can each nest 1,000 deep, where an `else if` is a level.

## What it assumes of the engine and the partners

- An attempt can stop anywhere, and attempts can overlap. A retry starts from the top with the same
  request, and sends each call that it reaches, even one whose answer was saved.
- A checkpoint is written once, atomically, and is never lost.
- Two keys are the same only if all of their parts are, compared as exact text. So the engine must
  encode the parts without ambiguity, and a partner mustn't shorten a key or forget it.
- A uuid never repeats, and never equals a label. `now()` and `random()` may repeat.

## What's proved, and what's only tested

The proofs start from the traced handlers: each value's inputs, what each part of a key is, and
which conditions and lists guard a call. Given those, and the assumptions above:

- A value that's classed as stable is the same on every attempt. One that's classed as changeable
  could differ, if nothing is known about its operators.
- If a run is judged safe, every call has a key that's the same on every attempt, and so is each
  condition and list that guards a call.
- If a run is judged safe, no two calls, requests or items share a key.

Parsing, tracing and finding the guards are only tested. So are the printed report, with its crash
points, warnings and verdict for each handler, the exit code, and that well-chosen keys are
accepted. Besides examples, the tests run thousands of random handlers on a model engine. Those
called safe must do no harm when attempts crash and overlap. For each error with a crash point, a
crash there must be able to cause that harm, if any path can be taken.

Every pair of keys is compared, so time grows with the square of the calls. 20,000 calls with keys
such as `("pay_1", order.id)` take about two seconds, in one handler or in thousands. With two
shared labels before the one that differs, they take about five.
