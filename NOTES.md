# Notes

## Rules that must always hold
1. Nobody is paid twice. If a handler is called safe, all attempts at a request send the same calls,
   with the same keys and the same arguments, as far as each gets. So a retry never takes a
   different branch to or around a call, even by way of a failure block, and one changeable argument
   of a call with a stable key is an error, wherever it stands.
2. No fallback pays a second time. If a handler is called safe, no request both has a call acted on
   and sends a call from that call's failure blocks, for the same item, however its attempts crash
   and overlap.
3. No payment is dropped as a duplicate of another. If handlers are called safe, different calls,
   items and requests never share a key. That goes by the text that's sent, however it was joined.
4. A value from the clock, randomness or the outside world is never called stable, unless it was
   durably saved before it's used, and joining never changes a value's class. The one exception is
   whether a call is refused, if it has a stable key and its file declares that its partner keeps
   refusals. A timeout is never stable.
5. A handler is called safe just when it has no error, and the exit code is 0 only if every handler
   is safe. There are no warnings. A changeable value that neither reaches nor guards a call is no
   error.
6. A file that can't be read or understood is never called safe.
7. Each report that a retry could send twice, send other arguments or branch differently names a
   crash point that leads to it, supposing that any condition can go either way, and that any
   operator's result changes with its operands.
8. Writing a fixed text in several pieces, or naming a request's field first, changes no verdict,
   within README.md's limit on pieces.

## Other rules that a user would notice
- Checking stops at the first file that can't be read or understood.
- A file with no handler is refused, and so are two handlers with one name, even in different files.
- A number can't start with 0, an unknown function is refused, and a comment can't hold a lone CR.
- A field, a partner or an operation may be named by a keyword, but not at the start of a line.
- Within a handler, a shared key is reported at the later call. Across handlers it's reported in
  both. Each report names just the first call that it clashes with.
- A call's changeable arguments are one error, which comes after that call's other errors. A call
  whose key is missing or changeable is reported for its key, and not for its arguments too.
- A condition or a list is reported once, with one of the calls that it guards.
- A trace shows one cause for each changeable part, and at most eight names on the way to it.
- A position is stable even in a changeable list. The list is what's reported.
- A failure block can't define a value with the name of its call's answer. That counts as a use.
- A partner may be declared twice, or declared and never called.
- A failure block's row and error are at its `on`, but its trace gives the line of its call. The
  error has a `harm:` line just when the call on its `first:` line is in that block, however deep.
- The fix for a timeout is to remove the block. For a refusal it's the declaration, if that's
  missing, and otherwise a stable key.
- A number doesn't start a join, and nor does an `if` that chooses between texts.
- `* / %` bind tighter than `+`, and a leading `not` or `-` tighter still. A value with any other
  operator outside parentheses, such as `"a" + r.id - 1`, isn't a joined text.
