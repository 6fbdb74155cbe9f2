// Decides whether keys are sure to differ, from what's known about each of their parts.
//
// A depth names a scope around a call: 0 is the request, 1 its outermost loop, and so on.
import ./joins { Piece, Unread }
import ./source { Place }

// Where a uuid() is written: in which of the run's handlers, and where in its file.
pub data Origin { handler: Size, place: Place }

// What a value is known to be. Naming, saving or caching it keeps that, and computing loses it.
pub type Role =
  | label(Text)
  | number(Text)                        // a label too, but one that doesn't start a join
  | subject(depth: Size)                // the request or the item itself
  | identity(depth: Size)               // its unique field
  | position(depth: Size)               // the item's position in the list
  | detail                              // any other field of the request
  | fresh(origin: Origin, depth: Size)  // a uuid(), drawn once for each subject at that depth
  | joined(Frozen<List<Piece>>)
  | unknown

// If the first `+` joins then so do the others, and if it doesn't then none does.
pub fn role_of_sum(operands: [Role]) -> Role {
  if operands is not [:label(_) | :joined(_), ..] { return :unknown }
  :joined(Frozen.of(joins.abridged(operands.flat_map(pieces_of))))
}

fn pieces_of(role: Role) -> List<Piece> {
  match role {
    :label(text) | :number(text) => [:quoted(Frozen.of(text))]
    :identity(depth) => [:unique(depth)]
    :position(depth) => [:position(depth)]
    :detail => [:detail]
    :fresh(origin, depth) => [:uuid(origin, depth)]
    :joined(pieces) => pieces.value
    :subject(_) | :unknown => [:anything]
  }
}

// Says whether the key separates the subjects at a depth, when those further out are the same.
pub fn tells_apart(key: [Role], depth: Int) -> Bool {
  key.any(part => match part {
    :identity(of) | :position(of) => of == depth
    :fresh(_, drawn_at) => drawn_at >= depth
    :joined(pieces) => joins.tells_apart(pieces.value, depth)
    :label(_) | :number(_) | :subject(_) | :detail | :unknown => false
  })
}

// Says whether the keys of two different calls might be equal, for any requests and items.
pub fn may_match(a: [Role], b: [Role]) -> Bool {
  claim result == not are_apart(a, b)

  if a.size != b.size { return false }
  for at, part in a {
    if never_equal(part, b[at]) { return false }
  }

  true
}

pub spec fn are_apart(a: [Role], b: [Role]) -> Bool {
  a.size != b.size or any at in 0..a.size { never_equal(a[at], b[at]) }
}

// A request or an answer can hold anything, even a label or the uuid of an earlier payment.
pub fn never_equal(a: Role, b: Role) -> Bool {
  if a is :joined(pieces) { return is_never_joined_from(b, pieces.value) }
  if b is :joined(pieces) { return is_never_joined_from(a, pieces.value) }
  match a {
    :label(text) | :number(text) =>
      b is :fresh(_, _) or (b is :label(other) | :number(other) and other != text)
    :fresh(origin, _) => b is :label(_) | :number(_) or (b is :fresh(other, _) and other != origin)
    :subject(_) | :identity(_) | :position(_) | :detail | :joined(_) | :unknown => false
  }
}

fn is_never_joined_from(part: Role, pieces: [Piece]) -> Bool {
  joined = Unread { pieces }
  match part {
    :label(text) | :number(text) => joins.never_equal(joined, Unread { known: text.bytes })
    :position(depth) => joins.never_equal(joined, Unread { pieces: [:position(depth)] })
    :fresh(origin, depth) => joins.never_equal(joined, Unread { pieces: [:uuid(origin, depth)] })
    :joined(others) => joins.never_equal(joined, Unread { pieces: others.value })
    :subject(_) | :identity(_) | :detail | :unknown => false
  }
}

// One sending of a call. Its path has a number for the request, and then its position in each loop.
pub data Sending { path: List<Int>, parts: List<Part> }

// A uuid is assumed never to repeat, so it can stand for where and when it was drawn.
pub type Part = text(Text) | uuid(origin: Origin, path: List<Int>)

// A part with any other role may be anything at all, even a copy of some uuid.
pub spec fn fits(sending: Sending, key: [Role]) -> Bool {
  sending.parts.size == key.size and every at in 0..key.size {
    match key[at] {
      :label(label) | :number(label) => sending.parts[at] is :text(text) and text == label
      :fresh(origin, depth) => sending.parts[at] is :uuid(drawn_by, path)
        and drawn_by == origin
        and depth < sending.path.size
        and path == sending.path[..depth + 1]
      :subject(_) | :identity(_) | :position(_) | :detail | :joined(_) | :unknown => true
    }
  }
}

// What `unique` promises: two requests, or two items of one list, differ in that field.
pub spec fn identities_differ(key: [Role], a: Sending, b: Sending) -> Bool {
  every at in 0..key.size {
    if key[at] is :identity(depth) and first_differ_at(a.path, b.path, depth) {
      a.parts.get(at) != b.parts.get(at)
    }
  }
}

pub spec fn first_differ_at(a: [Int], b: [Int], depth: Int) -> Bool {
  0 <= depth < min(a.size, b.size)
    and a[depth] != b[depth]
    and every outer in 0..depth { a[outer] == b[outer] }
}

// A key that tells subjects apart at every depth is never sent for two requests, or two items.
pub proof fn subjects_never_share(key: [Role], a: Sending, b: Sending) {
  require fits(a, key), fits(b, key), identities_differ(key, a, b)
  require a.path.size == b.path.size, a.path != b.path
  require every depth in 0..a.path.size { tells_apart(key, depth) }
  claim a.parts != b.parts

  spec depth = first_difference(a.path, b.path, 0)
  prove first_differ_at(a.path, b.path, depth) and tells_apart(key, depth)
}

pub spec fn first_difference(a: [Int], b: [Int], from: Int) -> Int {
  claim if 0 <= from <= a.size {
    from <= result <= a.size and every at in from..result { a.get(at) == b.get(at) }
  }

  claim result >= a.size or a.get(result) != b.get(result)
  decreases a.size - from

  if from >= a.size or a.get(from) != b.get(from) { from } else { first_difference(a, b, from + 1) }
}
