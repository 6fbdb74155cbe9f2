// Answers two questions, from what's known about each part of a key:
// - Does one call's key identify its subjects, which are the requests or the items of a loop?
// - May the keys of two different calls match?
//
// A depth names a scope around a call: 0 is the request, 1 its outermost loop, and so on.
part key_proofs

import ./engine { Datum, Uuids }
import ./joins { Piece, Setting, Unread, whole }
import ./source { Place }

// Where a uuid() is written: in which of the run's handlers, and where in its file.
pub data Origin { handler: Size, place: Place }

// What a value is known to be. Naming, saving or caching it keeps that, and computing loses it.
pub type Role =
  | label(Text)
  | number(Text)                        // a label too, but one that doesn't start a join
  | subject(depth: Size)                // the request or the item itself
  | identity(depth: Size)               // its unique field
  | position(depth: Size)               // the item's position in the list
  | detail                              // any other field of the request, however deep
  | fresh(origin: Origin, depth: Size)  // a uuid(), drawn once for each subject at that depth
  | joined(Frozen<List<Piece>>)
  | unknown

// If the first `+` joins then so do the others, and if it doesn't then none does.
pub fn role_of_sum(operands: [Role]) -> Role {
  claim if operands is [:label(_) | :joined(_), ..] {
    result is :joined(pieces)
      and pieces.value == joins.abridgement(operands.flat_map(operand => pieces_in(operand)))
  } else {
    result is :unknown
  }

  if operands is not [:label(_) | :joined(_), ..] { return :unknown }
  :joined(Frozen.of(joins.abridged(operands.flat_map(pieces_of))))
}

fn pieces_of(role: Role) -> List<Piece> {
  claim result == pieces_in(role)

  match role {
    :label(text) | :number(text) => [:quoted(Frozen.of(text))]
    :identity(depth) => [:unique(depth)]
    :position(depth) => [:position(depth)]
    :detail => [:detail]
    :fresh(origin, depth) => [:uuid(origin, depth)]
    :joined(pieces) => pieces.value
    :subject(_) | :unknown => [:anything]
  }
}

// Says whether the key separates the subjects at a depth, when those further out are the same.
pub fn identifies(key: [Role], depth: Size) -> Bool {
  claim result == separates(key, depth)

  key.any(part => match part {
    :identity(of) | :position(of) => of == depth
    :fresh(_, drawn_at) => drawn_at >= depth
    :joined(pieces) => joins.part_identifies(pieces.value, depth)
    :label(_) | :number(_) | :subject(_) | :detail | :unknown => false
  })
}

// Says whether the keys of two different calls might be equal, for any requests and items.
pub fn may_match(a: [Role], b: [Role]) -> Bool {
  claim result == not are_distinct(a, b)

  if a.size != b.size { return false }
  for at, part in a {
    if parts_differ(part, b[at]) { return false }
  }

  true
}

fn parts_differ(a: Role, b: Role) -> Bool {
  claim result == are_unlike(a, b)

  if a is :joined(pieces) { return is_never_joined_from(b, pieces.value) }
  if b is :joined(pieces) { return is_never_joined_from(a, pieces.value) }
  plain_parts_differ(a, b)
}

// A request or an answer can hold anything, even a label or the uuid of an earlier payment.
fn plain_parts_differ(a: Role, b: Role) -> Bool {
  match a {
    :label(text) | :number(text) => b is :fresh(_, _)
      or (b is :label(other) | :number(other) and other != text)
      or (b is :position(_) and not could_be_position(text))
    :fresh(origin, _) => b is :label(_) | :number(_) or (b is :fresh(other, _) and other != origin)
    :position(_) => b is :label(text) | :number(text) and not could_be_position(text)
    :subject(_) | :identity(_) | :detail | :joined(_) | :unknown => false
  }
}

fn could_be_position(text: Str) -> Bool {
  not text.is_empty() and text.bytes.all(byte => byte.is_digit())
}

fn is_never_joined_from(part: Role, pieces: [Piece]) -> Bool {
  claim result
    == (joins.diverge_at_an_end(Unread { pieces }, unread(part))
      or (part is :fresh(_, _) and joins.never_vary(pieces)))

  joined = Unread { pieces }
  match part {
    :label(text) | :number(text) => joins.differ_from_an_end(joined, Unread { known: text.bytes })
    :position(depth) => joins.differ_from_an_end(joined, Unread { pieces: [:position(depth)] })
    // A label is never a uuid, however many pieces it's written in.
    :fresh(origin, depth) => joins.differ_from_an_end(joined, Unread {
      pieces: [:uuid(origin, depth)],
    }) or joins.are_constant(pieces)
    :joined(others) => joins.differ_from_an_end(joined, Unread { pieces: others.value })
    :subject(_) | :identity(_) | :detail | :unknown => false
  }
}
