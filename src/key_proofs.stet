// Proves keys.stet's answers right, for any texts that the parts could come to.
part of keys

pub spec fn pieces_in(role: Role) -> [Piece] {
  match role {
    :subject(_) => [:anything]
    :quoted(text) => [:quoted(text)]
    :joined(pieces) => pieces.value
    :other(piece) => [piece]
  }
}

pub spec fn separates(key: [Part], depth: Size) -> Bool {
  any part in key { joins.part_separates(part.pieces, depth) }
}

pub spec fn are_distinct(a: [Part], b: [Part]) -> Bool {
  a.size != b.size or any at in 0..a.size { are_unlike(a[at].pieces, b[at].pieces) }
}

pub spec fn are_unlike(a: [Piece], b: [Piece]) -> Bool {
  joins.diverge_at_an_end(a, b) or are_label_and_uuid(a, b) or are_label_and_uuid(b, a)
}

spec fn are_label_and_uuid(a: [Piece], b: [Piece]) -> Bool {
  joins.never_vary(a) and b is [:uuid(_, _)]
}

// One sending of a call. Its path has a number for the request, and then its position in each loop.
// Each part of its key has a text for each of its pieces.
pub spec data Sending { path: List<Int>, parts: List<List<Datum>> }

// All that the partner sees.
pub spec fn Sending.key(self) -> [Datum] { @parts.map(texts => whole(texts)) }

// A piece that nothing is known of may be anything at all, even a copy of some uuid.
pub spec fn fits(sending: Sending, key: [Part], uuids: Uuids) -> Bool {
  sending.parts.size == key.size and every at in 0..key.size {
    part_fits(key[at].pieces, sending.parts[at], Setting { uuids, path: sending.path })
  }
}

pub spec fn part_fits(pieces: [Piece], texts: [Datum], setting: Setting) -> Bool {
  joins.all_fit(pieces, texts, setting)
    and (not joins.never_vary(pieces) or setting.uuids.draw_of(whole(texts)) is none)
}

// What `unique` promises: two requests, or two items of one list, differ in that field. And the
// items of one request have its fields in common.
pub spec fn identities_differ(key: [Part], a: Sending, b: Sending) -> Bool {
  a.parts.size == key.size and b.parts.size == key.size and every at in 0..key.size {
    joins.all_relate(key[at].pieces, a.parts[at], b.parts[at], first_difference(a.path, b.path, 0))
  }
}

pub spec fn first_differ_at(a: [Int], b: [Int], depth: Int) -> Bool {
  0 <= depth < min(a.size, b.size)
    and a[depth] != b[depth]
    and every outer in 0..depth { a[outer] == b[outer] }
}

// A key that separates the subjects at every depth is never sent for two requests, or two items.
pub proof fn subjects_never_share(key: [Part], a: Sending, b: Sending, uuids: Uuids) {
  require fits(a, key, uuids), fits(b, key, uuids), identities_differ(key, a, b)
  require a.path.size == b.path.size, a.path.size <= Size.max_items(), a.path != b.path
  require every depth in 0..a.path.size { separates(key, depth) }
  claim a.key() != b.key()

  spec depth = first_difference(a.path, b.path, 0)
  twice = joins.Twice {
    settings: (Setting { uuids, path: a.path }, Setting { uuids, path: b.path }),
    depth,
  }

  prove every at in 0..key.size {
    if joins.part_separates(key[at].pieces, depth) { a.key()[at] != b.key()[at] }
  } by {
    joins.separated_texts_differ(key[at].pieces, a.parts[at], b.parts[at], twice, depth)
  }
}

// Two calls' keys that are distinct are never the same, for any requests and items.
pub proof fn calls_never_share(ours: [Part], a: Sending, theirs: [Part], b: Sending, uuids: Uuids) {
  require fits(a, ours, uuids), fits(b, theirs, uuids), are_distinct(ours, theirs)
  claim a.key() != b.key()

  prove every at in 0..min(ours.size, theirs.size) {
    if are_unlike(ours[at].pieces, theirs[at].pieces) { a.key()[at] != b.key()[at] }
  } by {
    unlike_parts_differ(
      ours[at].pieces,
      a.parts[at],
      a.path,
      theirs[at].pieces,
      b.parts[at],
      b.path,
      uuids,
    )
  }
}

proof fn unlike_parts_differ(
  ours: [Piece],
  a: [Datum],
  a_path: [Int],
  theirs: [Piece],
  b: [Datum],
  b_path: [Int],
  uuids: Uuids,
) {
  spec one = Setting { uuids, path: a_path }
  spec other = Setting { uuids, path: b_path }

  require part_fits(ours, a, one), part_fits(theirs, b, other)
  require are_unlike(ours, theirs)

  claim whole(a) != whole(b)

  if joins.diverge_at_an_end(ours, theirs) {
    joins.diverging_texts_differ(ours, a, one, theirs, b, other)
  }
}

pub spec fn first_difference(a: [Int], b: [Int], from: Int) -> Int {
  claim if 0 <= from <= a.size {
    from <= result <= a.size and every at in from..result { a.get(at) == b.get(at) }
  }

  claim result >= a.size or a.get(result) != b.get(result)
  decreases a.size - from

  if from >= a.size or a.get(from) != b.get(from) { from } else { first_difference(a, b, from + 1) }
}
