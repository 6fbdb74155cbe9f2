# Notes

## Open questions
SPEC.md is a brief, so these were decided here. Each takes the safer reading.

- **What does the provider's workflow language look like?** The brief gives no syntax, so README.md
  defines one. If a real one exists, src/tokens.stet and src/syntax.stet are what to replace.
- **Is a checkpoint written once, atomically?** It's assumed so: the first attempt to reach it
  wins, and every attempt goes on with that value. An engine that overwrites checkpoints, or lets
  two overlapping attempts both win, would make a "safe" verdict wrong.
- **Does a partner answer a duplicate as it answered the original?** It's assumed that it may not,
  so an answer is changeable until it's saved.
- **May calls to different partners, or on opposite branches, share a key?** The brief says
  "never", so they may not. Nor may calls in different handlers, or for different requests.
- **Is a changeable argument under a stable key an error?** It can't repeat an effect, so it's only
  a warning, and the exit code is 0. But money can still go astray. If a debit and a payout both use
  one unsaved exchange rate, a crash between them has the two made at different rates.
- **Should a key have to name its handler?** Keys are only compared within a run, so two files that
  each use `key (order.id)` are both safe when they're checked apart.
- **Is `unique` enforced anywhere?** It's taken on trust, so `order unique amount` with
  `key (order.amount)` is called safe, though a second order for that amount is dropped.
- **Should a reply be classed?** The brief says "each value", but only those with a name are listed,
  beside conditions, lists and keys. So nothing is said of `return now()`, which repeats no effect.
- **Is a report wanted for a value that only seems to change?** Nothing is evaluated, so a key with
  `if now() > 0 then 1 else 1` gets a crash point that can't happen. Saving the value clears it.
- **How many calls must one run handle?** It's assumed that 20,000 is plenty. Time grows with their
  square, so 60,000 take over 20 seconds. More would need an index of the keys.

## Rules that must always hold
1. Nobody is paid twice: if a handler is called safe, each retry sends each call with the same key.
2. A value from the clock, randomness or the outside world is never called stable, unless it was
   durably saved before it's used.
3. If a handler is called safe, a retry never takes a different branch to or around a call.
4. No payment is dropped as a duplicate of another: if handlers are called safe, different calls,
   items and requests never share a key.
5. Each report that a retry could send twice or branch differently names a crash point that leads
   to it, supposing that any condition can go either way, and that any operator's result changes
   with its operands.
6. A file that can't be read or understood is never called safe.
7. A handler with an error is never called safe, and the exit code is 0 only if every handler is.

## Other rules that a user would notice
- Checking stops at the first file that can't be read or understood, and then nothing is reported.
- A file with no handler is refused, and so are two handlers with one name, even in different files.
- A number can't start with 0, an unknown function is refused, and a comment can't hold a lone CR.
- A field, a partner or an operation may be named by a keyword, but not at the start of a line.
- Within a handler, a shared key is reported at the later call. Across handlers it's reported in
  both. Each report names just the first call that it clashes with.
- A condition or a list is reported once, with one of the calls that it guards.
- A trace shows one cause for each changeable part, and at most eight names on the way to it.
- A position is stable even in a changeable list. The list is what's reported.
