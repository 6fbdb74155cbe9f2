// Proves that no payment is dropped as a duplicate, from the handlers' source to what they send.
import ./engine { Attempt, Datum, Draw, Sent, Uuids, World }
import ./fidelity { is_faithful }
import ./flow { Flow, HandlerId }
import ./joins { Piece, Setting, all_fit, all_relate, whole }
import ./keys { Part, Sending, first_differ_at }
import ./meaning {
  Act, Context, Effect, Term, act_of, acts_of, all_effects, effects_in, effects_of, plan,
}
import ./plain { pieces_of, unstored }
import ./rules
import ./tree

// Only the same call, for the same request and items, ever has a key that this handler sends.
pub spec fn never_shares_a_key(sources: [tree.Handler], id: Int) -> Bool {
  0 <= id < sources.size and every other in 0..sources.size {
    every pair: Pair {
      share_no_key(plan(id, sources[id]), plan(other, sources[other]), pair)
    }
  }
}

// Any two attempts, at the same request or at different ones.
pub spec data Pair {
  world: World,
  uuids: Uuids,
  requests: (Size, Size),
  attempts: (Attempt, Attempt),
}

spec fn share_no_key(ours: [Act], theirs: [Act], pair: Pair) -> Bool {
  every a in pair.world.sent(ours, pair.requests.0, pair.attempts.0) {
    every b in pair.world.sent(theirs, pair.requests.1, pair.attempts.1) {
      if must_differ(pair, a, b) { a.key != b.key }
    }
  }
}

spec fn must_differ(pair: Pair, a: Sent, b: Sent) -> Bool {
  (a.effect != b.effect or (a.path != b.path and keeps_promises(pair.world, a, b)))
    and (every part in a.effect.key { has_true_uuids(part, pair, pair.attempts.0, a.path) })
    and every part in b.effect.key { has_true_uuids(part, pair, pair.attempts.1, b.path) }
}

// The uuids in a part never repeat and are all of one form, and none of its labels is a uuid.
spec fn has_true_uuids(term: Term, pair: Pair, attempt: Attempt, path: [Int]) -> Bool {
  Pair { world, uuids, .. } = pair
  match term {
    :label(text) | :number(text) => uuids.draw_of(text.bytes) is none
    :outside(:uuid, site) => uuids.has(world.value(term, attempt, path), Draw {
      handler: site.handler,
      place: site.place,
      path: engine.path_to(site, path),
    })
    :joined(operands) => (every operand in operands {
      has_true_uuids(operand, pair, attempt, path)
    }) and (not is_label(term) or uuids.draw_of(world.value(term, attempt, path)) is none)
    :saved(site, inner) => has_true_uuids(inner, pair, world.saver(site, path), path)
    :cached(site, inner) => has_true_uuids(inner, pair, world.cacher(site, attempt, path), path)
    else => true
  }
}

// A label may be written in pieces.
spec fn is_label(term: Term) -> Bool {
  match term {
    :label(_) | :number(_) => true
    :joined(operands) => every operand in operands { is_label(operand) }
    :saved(_, inner) | :cached(_, inner) => is_label(inner)
    else => false
  }
}

// `unique` is taken on trust, for each request or item that the key takes a field from.
spec fn keeps_promises(world: World, a: Sent, b: Sent) -> Bool {
  every part in a.effect.key { keeps_promises_in(world, part, a.path, b.path) }
}

spec fn keeps_promises_in(world: World, term: Term, a: [Int], b: [Int]) -> Bool {
  match term {
    :fields(base, _) => keeps_promise(world, unstored(base), a, b)
    :joined(operands) => every operand in operands { keeps_promises_in(world, operand, a, b) }
    :saved(_, inner) | :cached(_, inner) => keeps_promises_in(world, inner, a, b)
    else => true
  }
}

spec fn keeps_promise(world: World, subject: Term, a: [Int], b: [Int]) -> Bool {
  (depth, field) = match subject {
    :request(some(field)) => (0, field)
    :item(_, depth, some(field)) => (depth, field)
    else => return true
  }

  not first_differ_at(a, b, depth) or every one: Attempt {
    every other: Attempt {
      world.datum(:fields(world.value(subject, one, a), [field]))
        != world.datum(:fields(world.value(subject, other, b), [field]))
    }
  }
}

pub proof fn safe_handlers_never_share_a_key(flow: Flow, id: HandlerId) {
  require is_faithful(flow), id < flow.sources.size, rules.is_handler_safe(flow, id)
  claim never_shares_a_key(flow.sources, id)

  prove every other in 0..flow.sources.size {
    every pair: Pair {
      share_no_key(plan(id, flow.sources[id]), plan(other, flow.sources[other]), pair)
    }
  } by {
    handlers_share_no_key(flow, id, other, pair)
  }
}

proof fn handlers_share_no_key(flow: Flow, id: HandlerId, other: Int, pair: Pair) {
  require is_faithful(flow), id < flow.sources.size, 0 <= other < flow.sources.size
  require rules.is_handler_safe(flow, id)

  spec ours = plan(id, flow.sources[id])
  spec theirs = plan(other, flow.sources[other])
  claim share_no_key(ours, theirs, pair)

  Pair { world, requests, attempts, .. } = pair

  // Whatever either handler sends is one of the run's calls, with a position for each loop.
  fidelity.has_its_calls(flow.sources, id)
  fidelity.has_its_calls(flow.sources, other)
  block_nests(flow.sources[id].body, meaning.at_start(id, flow.sources[id]))
  block_nests(flow.sources[other].body, meaning.at_start(other, flow.sources[other]))  // theirs too
  acts_send_their_calls(ours, world, attempts.0, [requests.0])
  acts_send_their_calls(theirs, world, attempts.1, [requests.1])
  prove every a in world.sent(ours, requests.0, attempts.0) {
    every b in world.sent(theirs, requests.1, attempts.1) {
      if must_differ(pair, a, b) { a.key != b.key }
    }
  } by {
    keys_differ(flow, pair, a, b)
  }
}

spec fn is_path(path: [Int]) -> Bool {
  every number in path { number >= 0 }
}

spec fn is_sent_by(sent: Sent, world: World, attempt: Attempt) -> Bool {
  sent.path.size == 1 + sent.effect.site.depth
    and is_path(sent.path)
    and sent.key == sent.effect.key.map(part => world.value(part, attempt, sent.path))
}

proof fn keys_differ(flow: Flow, pair: Pair, a: Sent, b: Sent) {
  spec effects = all_effects(flow.sources)

  require fidelity.has_calls(flow, effects), effects.has(a.effect), effects.has(b.effect)
  require rules.is_handler_safe(flow, a.effect.site.handler)
  require is_sent_by(a, pair.world, pair.attempts.0), is_sent_by(b, pair.world, pair.attempts.1)

  claim if must_differ(pair, a, b) { a.key != b.key }

  if must_differ(pair, a, b)
      and effects.find(a.effect) is some(first)
      and effects.find(b.effect) is some(second) {
    ours = sending(a, pair.world, pair.attempts.0)
    theirs = sending(b, pair.world, pair.attempts.1)
    key_fits(a, flow.calls[first].parts, pair, pair.attempts.0)
    key_fits(b, flow.calls[second].parts, pair, pair.attempts.1)
    if a.effect != b.effect {
      rules.calls_have_own_keys(flow, first, second, ours, theirs, pair.uuids)
    } else {
      keys_relate(a, b, flow.calls[first].parts, pair)
      rules.items_have_own_keys(flow, flow.calls[first], ours, theirs, pair.uuids)
    }
  }
}

// A key that was sent, cut into the pieces that the checker knows it by.
spec fn sending(sent: Sent, world: World, attempt: Attempt) -> Sending {
  Sending {
    path: sent.path,
    parts: sent.effect.key.map(part => texts_of(part, world, attempt, sent.path)),
  }
}

spec fn texts_of(term: Term, world: World, attempt: Attempt, path: [Int]) -> List<Datum> {
  match term {
    :saved(site, inner) => texts_of(inner, world, world.saver(site, path), path)
    :cached(site, inner) => texts_of(inner, world, world.cacher(site, attempt, path), path)
    :joined(operands) => joins.regrouped(
      operands.flat_map(operand => pieces_of(operand)),
      operands.flat_map(operand => texts_of(operand, world, attempt, path)),
    )
    else => [world.value(term, attempt, path)]
  }
}

spec fn all_pieces(terms: [Term]) -> [Piece] { terms.flat_map(term => pieces_of(term)) }

spec fn all_texts(terms: [Term], world: World, attempt: Attempt, path: [Int]) -> [Datum] {
  terms.flat_map(term => texts_of(term, world, attempt, path))
}

spec fn has_parts(key: [Term], parts: [Part]) -> Bool {
  parts.size == key.size and every at, part in key { parts[at].pieces == pieces_of(part) }
}

proof fn key_fits(sent: Sent, parts: [Part], pair: Pair, attempt: Attempt) {
  require has_parts(sent.effect.key, parts), is_sent_by(sent, pair.world, attempt)
  require every part in sent.effect.key { has_true_uuids(part, pair, attempt, sent.path) }

  spec cut = sending(sent, pair.world, attempt)
  claim keys.fits(cut, parts, pair.uuids) and cut.key() == sent.key

  prove every at, part in sent.effect.key {
    keys.part_fits(parts[at].pieces, cut.parts[at], Setting { uuids: pair.uuids, path: sent.path })
      and whole(cut.parts[at]) == sent.key[at]
  } by {
    value_fits(part, pair, attempt, sent.path)
    label_is_no_uuid(part, pair, attempt, sent.path)
  }
}

proof fn label_is_no_uuid(term: Term, pair: Pair, attempt: Attempt, path: [Int]) {
  require has_true_uuids(term, pair, attempt, path)
  claim if joins.never_vary(pieces_of(term)) {
    is_label(term) and pair.uuids.draw_of(pair.world.value(term, attempt, path)) is none
  }

  match term {
    :saved(site, inner) => label_is_no_uuid(inner, pair, pair.world.saver(site, path), path)
    :cached(site, inner) =>
      label_is_no_uuid(inner, pair, pair.world.cacher(site, attempt, path), path)
    :joined(operands) => {
      prove every operand in operands {
        if joins.never_vary(pieces_of(operand)) { is_label(operand) }
      } by {
        label_is_no_uuid(operand, pair, attempt, path)
      }
    }
    else => {}
  }
}

proof fn value_fits(term: Term, pair: Pair, attempt: Attempt, path: [Int]) {
  require has_true_uuids(term, pair, attempt, path), is_path(path)

  spec texts = texts_of(term, pair.world, attempt, path)
  claim all_fit(pieces_of(term), texts, Setting { uuids: pair.uuids, path })
  claim whole(texts) == pair.world.value(term, attempt, path)

  match term {
    :saved(site, inner) => value_fits(inner, pair, pair.world.saver(site, path), path)
    :cached(site, inner) => value_fits(inner, pair, pair.world.cacher(site, attempt, path), path)
    :joined(operands) => {
      values_fit(operands, pair, attempt, path)
      joins.abridged_pieces_fit(
        all_pieces(operands),
        all_texts(operands, pair.world, attempt, path),
        Setting { uuids: pair.uuids, path },
      )
    }
    else => {}
  }
}

proof fn values_fit(terms: [Term], pair: Pair, attempt: Attempt, path: [Int]) {
  require is_path(path), every term in terms { has_true_uuids(term, pair, attempt, path) }

  spec texts = all_texts(terms, pair.world, attempt, path)
  claim all_fit(all_pieces(terms), texts, Setting { uuids: pair.uuids, path })
  claim whole(texts) == terms.flat_map(term => pair.world.value(term, attempt, path))

  if terms.last() is some(last) {
    earlier = terms[..terms.size - 1]
    values_fit(earlier, pair, attempt, path)
    value_fits(last, pair, attempt, path)
  }
}

proof fn keys_relate(a: Sent, b: Sent, parts: [Part], pair: Pair) {
  require has_parts(a.effect.key, parts),
    a.effect == b.effect,
    a.path != b.path,
    must_differ(pair, a, b)
  require is_sent_by(a, pair.world, pair.attempts.0), is_sent_by(b, pair.world, pair.attempts.1)

  spec ours = sending(a, pair.world, pair.attempts.0)
  spec theirs = sending(b, pair.world, pair.attempts.1)
  claim keys.identities_differ(parts, ours, theirs)

  depth = keys.first_difference(a.path, b.path, 0)
  prove every at, part in a.effect.key {
    all_relate(parts[at].pieces, ours.parts[at], theirs.parts[at], depth)
  } by {
    value_relates(part, pair, pair.attempts.0, a.path, pair.attempts.1, b.path, depth)
  }
}

spec fn is_as_assumed(
  term: Term,
  pair: Pair,
  one: Attempt,
  a: [Int],
  other: Attempt,
  b: [Int],
) -> Bool {
  has_true_uuids(term, pair, one, a)
    and has_true_uuids(term, pair, other, b)
    and keeps_promises_in(pair.world, term, a, b)
}

proof fn value_relates(
  term: Term,
  pair: Pair,
  one: Attempt,
  a: [Int],
  other: Attempt,
  b: [Int],
  depth: Int,
) {
  require is_as_assumed(term, pair, one, a, other, b),
    is_path(a),
    is_path(b),
    first_differ_at(a, b, depth)

  spec world = pair.world
  claim all_relate(
    pieces_of(term),
    texts_of(term, world, one, a),
    texts_of(term, world, other, b),
    depth,
  )

  match term {
    :saved(site, inner) =>
      value_relates(inner, pair, world.saver(site, a), a, world.saver(site, b), b, depth)
    :cached(site, inner) => value_relates(
      inner,
      pair,
      world.cacher(site, one, a),
      a,
      world.cacher(site, other, b),
      b,
      depth,
    )
    :joined(operands) => {
      values_fit(operands, pair, one, a)
      values_fit(operands, pair, other, b)
      values_relate(operands, pair, one, a, other, b, depth)
      settings = (Setting { uuids: pair.uuids, path: a }, Setting { uuids: pair.uuids, path: b })
      joins.abridged_pieces_relate(
        all_pieces(operands),
        all_texts(operands, world, one, a),
        all_texts(operands, world, other, b),
        joins.Twice { settings, depth },
      )
    }
    :fields(base, _) => {
      is_made(base, world, one, a)
      is_made(base, world, other, b)  // the other sending
      items_share_their_request(base, world, one, a, other, b)
    }
    else => {}
  }
}

proof fn values_relate(
  terms: [Term],
  pair: Pair,
  one: Attempt,
  a: [Int],
  other: Attempt,
  b: [Int],
  depth: Int,
) {
  require is_path(a), is_path(b), first_differ_at(a, b, depth)
  require every term in terms { is_as_assumed(term, pair, one, a, other, b) }

  spec world = pair.world
  claim all_relate(
    all_pieces(terms),
    all_texts(terms, world, one, a),
    all_texts(terms, world, other, b),
    depth,
  )

  if terms.last() is some(last) {
    earlier = terms[..terms.size - 1]
    values_relate(earlier, pair, one, a, other, b, depth)
    value_relates(last, pair, one, a, other, b, depth)
  }
}

proof fn items_share_their_request(
  term: Term,
  world: World,
  one: Attempt,
  a: [Int],
  other: Attempt,
  b: [Int],
) {
  claim if plain.is_in_request(term) and a.get(0) == b.get(0) {
    world.value(term, one, a) == world.value(term, other, b)
  }

  match term {
    :fields(inner, _) => items_share_their_request(inner, world, one, a, other, b)
    :saved(site, inner) =>
      items_share_their_request(inner, world, world.saver(site, a), a, world.saver(site, b), b)
    :cached(site, inner) => {
      (first, second) = (world.cacher(site, one, a), world.cacher(site, other, b))
      items_share_their_request(inner, world, first, a, second, b)
    }
    else => {}
  }
}

// The attempt that worked out a value, which may then have been saved or cached.
spec fn maker(term: Term, world: World, attempt: Attempt, path: [Int]) -> Attempt {
  match term {
    :saved(site, inner) => maker(inner, world, world.saver(site, path), path)
    :cached(site, inner) => maker(inner, world, world.cacher(site, attempt, path), path)
    else => attempt
  }
}

proof fn is_made(term: Term, world: World, attempt: Attempt, path: [Int]) {
  claim world.value(term, attempt, path)
    == world.value(unstored(term), maker(term, world, attempt, path), path)

  if term is :saved(site, inner) { is_made(inner, world, world.saver(site, path), path) }
  if term is :cached(site, inner) {
    is_made(inner, world, world.cacher(site, attempt, path), path)
  }
}

// Each call's depth is the number of loops around it.
spec fn all_nest(acts: [Act], depth: Int) -> Bool {
  every act in acts { nests(act, depth) }
}

spec fn nests(act: Act, depth: Int) -> Bool {
  match act {
    :call(effect, on_failure) => effect.site.depth == depth and all_nest(on_failure, depth)
    :branch(_, if_true, if_false) => all_nest(if_true, depth) and all_nest(if_false, depth)
    :repeat(_, body) => all_nest(body, depth + 1)
    :stop => true
  }
}

proof fn block_nests(statements: [tree.Statement], context: Context) {
  claim all_nest(acts_of(statements, context), context.depth)

  if statements.last() is some(last) {
    earlier = statements[..statements.size - 1]
    block_nests(earlier, context)
  }
}

spec fn are_from(all_sent: [Sent], effects: [Effect], world: World, attempt: Attempt) -> Bool {
  every sent in all_sent {
    effects.has(sent.effect) and is_sent_by(sent, world, attempt)
  }
}

proof fn acts_send_their_calls(acts: [Act], world: World, attempt: Attempt, path: [Int]) {
  require all_nest(acts, path.size - 1), is_path(path)
  claim are_from(world.run_all(acts, attempt, path).sent, effects_in(acts), world, attempt)

  if acts.last() is some(last) {
    acts_send_their_calls(acts[..acts.size - 1], world, attempt, path)
    act_sends_its_calls(last, world, attempt, path)
  }
}

proof fn act_sends_its_calls(act: Act, world: World, attempt: Attempt, path: [Int]) {
  require nests(act, path.size - 1), is_path(path)
  claim are_from(world.run(act, attempt, path).sent, effects_of(act), world, attempt)

  if act is :call(_, on_failure) { acts_send_their_calls(on_failure, world, attempt, path) }

  // The attempt takes one of the two ways.
  if act is :branch(_, if_true, if_false) {
    acts_send_their_calls(if_true, world, attempt, path)
    acts_send_their_calls(if_false, world, attempt, path)
  }

  if act is :repeat(list, body) {
    passes_send_their_calls(body, world.size(list, attempt, path), world, attempt, path)
  }
}

proof fn passes_send_their_calls(
  body: [Act],
  count: Int,
  world: World,
  attempt: Attempt,
  path: [Int],
) {
  require all_nest(body, path.size), is_path(path)
  claim are_from(
    world.run_passes(body, count, attempt, path).sent,
    effects_in(body),
    world,
    attempt,
  )

  if count > 0 {
    passes_send_their_calls(body, count - 1, world, attempt, path)
    acts_send_their_calls(body, world, attempt, path + [count - 1])
  }
}
