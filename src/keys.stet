// Answers two questions, from what's known about each part of a key:
// - Does one call's key identify its subjects, which are the requests or the items of a loop?
// - May the keys of two different calls match?
//
// A depth names a scope around a call: 0 is the request, 1 its outermost loop, and so on.
part key_proofs

import fnv
import ./engine { Datum, Uuids }
import ./joins { Piece, Setting, whole }
import ./source { Place }

// Where a uuid() is written: in which of the run's handlers, and where in its file.
pub data Origin { handler: Size, place: Place }

// What a value is known to be. Naming, saving or caching it keeps that, and computing loses it.
pub type Role =
  | subject(depth: Size)  // the request or the item itself
  | quoted(Frozen<Text>)  // A `+` joins after this, or after a joined text.
  | joined(Frozen<List<Piece>>)
  | other(Piece)  // any other value, even a number

// If the first `+` joins then so do the others, and if it doesn't then none does.
pub fn role_of_sum(operands: [Role]) -> Role {
  claim if operands is [:quoted(_) | :joined(_), ..] {
    result is :joined(pieces)
      and pieces.value == joins.abridgement(operands.flat_map(operand => pieces_in(operand)))
  } else {
    result is :other(:anything)
  }

  if operands is not [:quoted(_) | :joined(_), ..] { return :other(:anything) }
  :joined(Frozen.of(joins.abridged(operands.flat_map(pieces_of))))
}

fn pieces_of(role: Role) -> List<Piece> {
  claim result == pieces_in(role)

  match role {
    :subject(_) => [:anything]
    :quoted(text) => [:quoted(text)]
    :joined(pieces) => pieces.value
    :other(piece) => [piece]
  }
}

// A part of a key, known by the pieces that it's written out from. Only a joined one has several.
pub type Part { pub readonly pieces: List<Piece>, hash: u64? }
  claim @hash == hash_of(@pieces)

pub fn Part.of(role: Role) -> Part {
  claim result.pieces == pieces_in(role)

  pieces = pieces_of(role)
  Part { hash: hash_of(pieces), pieces }
}

// Only a lone label or uuid has a hash, since it's sure to differ from any other of those.
fn hash_of(pieces: [Piece]) -> u64? {
  match pieces {
    [:quoted(text)] => fnv.hash_64(text.bytes)
    [:uuid(origin, _)] => fnv.hash_64("{origin.handler}:{origin.place.line}:{origin.place.column}")
    else => none
  }
}

// Says whether the key identifies the subjects at a depth, when those further out are the same.
pub fn identifies(key: [Part], depth: Size) -> Bool {
  claim result == separates(key, depth)

  key.any(part => joins.part_identifies(part.pieces, depth))
}

// Says whether the keys of two different calls might be equal, for any requests and items.
pub fn may_match(a: [Part], b: [Part]) -> Bool {
  claim result == not are_distinct(a, b)

  if a.size != b.size { return false }

  // This is only for speed, since every pair of keys in a run is compared. It changes no answer.
  for at, part in a {
    if part.hash is some(one) and b[at].hash is some(other) and one != other { return false }
  }

  for at, part in a {
    if parts_differ(part.pieces, b[at].pieces) { return false }
  }

  true
}

// Says whether a part of one call's key is sure to differ from a part of another's. A request
// or an answer can hold anything, even a label or the uuid of an earlier payment.
fn parts_differ(a: [Piece], b: [Piece]) -> Bool {
  claim result == are_unlike(a, b)

  is_label_beside_uuid(a, b) or is_label_beside_uuid(b, a) or joins.differ_from_an_end(a, b)
}

// A label is never a uuid, however many pieces it's written in.
fn is_label_beside_uuid(part: [Piece], other: [Piece]) -> Bool {
  other is [:uuid(_, _)] and joins.are_constant(part)
}
