// Proves that no payment is dropped as a duplicate, from the handlers' source to what they send.
import ./engine { Attempt, Datum, Sent, World }
import ./fidelity { is_faithful }
import ./flow { Flow, HandlerId }
import ./keys { Role, first_differ_at }
import ./meaning {
  Act, Context, Effect, Term, act_of, acts_of, all_effects, effects_in, effects_of, plan,
}
import ./plain { has_role, unstored }
import ./rules
import ./tree

// Only the same call, for the same request and items, ever has a key that this handler sends.
pub spec fn never_shares_a_key(sources: [tree.Handler], id: Int) -> Bool {
  0 <= id < sources.size and every other in 0..sources.size {
    every pair: Pair {
      keeps_apart(plan(id, sources[id]), plan(other, sources[other]), pair)
    }
  }
}

// Any two attempts, at the same request or at different ones.
pub spec data Pair { world: World, requests: (Int, Int), attempts: (Attempt, Attempt) }

spec fn keeps_apart(ours: [Act], theirs: [Act], pair: Pair) -> Bool {
  every a in pair.world.sent(ours, pair.requests.0, pair.attempts.0) {
    every b in pair.world.sent(theirs, pair.requests.1, pair.attempts.1) {
      if a.effect != b.effect or (a.path != b.path and keeps_promises(pair.world, a, b)) {
        a.key != b.key
      }
    }
  }
}

// `unique` is taken on trust, for each request or item that the key takes a field from.
spec fn keeps_promises(world: World, a: Sent, b: Sent) -> Bool {
  every part in a.effect.key {
    if unstored(part) is :fields(base, _) {
      keeps_promise(world, unstored(base), a.path, b.path)
    } else {
      true
    }
  }
}

spec fn keeps_promise(world: World, subject: Term, a: [Int], b: [Int]) -> Bool {
  (depth, field) = match subject {
    :request(some(field)) => (0, field)
    :item(_, depth, some(field)) => (depth, field)
    else => return true
  }

  not first_differ_at(a, b, depth) or every one: Attempt {
    every other: Attempt {
      world.datum(:fields(world.value(subject, one, a), [field]))
        != world.datum(:fields(world.value(subject, other, b), [field]))
    }
  }
}

pub proof fn safe_handlers_never_share_a_key(flow: Flow, id: HandlerId) {
  require is_faithful(flow), id < flow.sources.size, rules.is_handler_safe(flow, id)
  claim never_shares_a_key(flow.sources, id)

  prove every other in 0..flow.sources.size {
    every pair: Pair {
      keeps_apart(plan(id, flow.sources[id]), plan(other, flow.sources[other]), pair)
    }
  } by {
    handlers_keep_apart(flow, id, other, pair)
  }
}

proof fn handlers_keep_apart(flow: Flow, id: HandlerId, other: Int, pair: Pair) {
  require is_faithful(flow), id < flow.sources.size, 0 <= other < flow.sources.size
  require rules.is_handler_safe(flow, id)

  spec ours = plan(id, flow.sources[id])
  spec theirs = plan(other, flow.sources[other])
  claim keeps_apart(ours, theirs, pair)

  Pair { world, requests, attempts } = pair

  // Whatever either handler sends is one of the run's calls, with a position for each loop.
  fidelity.has_its_calls(flow.sources, id)
  fidelity.has_its_calls(flow.sources, other)
  block_nests(flow.sources[id].body, meaning.at_start(id, flow.sources[id]))
  block_nests(flow.sources[other].body, meaning.at_start(other, flow.sources[other]))  // theirs too
  acts_send_their_calls(ours, world, attempts.0, [requests.0])
  acts_send_their_calls(theirs, world, attempts.1, [requests.1])
  prove every a in world.sent(ours, requests.0, attempts.0) {
    every b in world.sent(theirs, requests.1, attempts.1) {
      if a.effect != b.effect or (a.path != b.path and keeps_promises(world, a, b)) {
        a.key != b.key
      }
    }
  } by {
    keys_differ(flow, pair, a, b)
  }
}

spec fn is_sent_by(sent: Sent, world: World, attempt: Attempt) -> Bool {
  sent.path.size == 1 + sent.effect.site.depth
    and sent.key == sent.effect.key.map(part => world.value(part, attempt, sent.path))
}

proof fn keys_differ(flow: Flow, pair: Pair, a: Sent, b: Sent) {
  spec effects = all_effects(flow.sources)

  require fidelity.has_calls(flow, effects), effects.has(a.effect), effects.has(b.effect)
  require rules.is_handler_safe(flow, a.effect.site.handler)
  require is_sent_by(a, pair.world, pair.attempts.0), is_sent_by(b, pair.world, pair.attempts.1)

  claim if a.effect != b.effect or (a.path != b.path and keeps_promises(pair.world, a, b)) {
    a.key != b.key
  }

  if effects.find(a.effect) is some(first) and effects.find(b.effect) is some(second) {
    (ours, theirs) = (flow.calls[first].roles, flow.calls[second].roles)
    if a.effect != b.effect {
      prove keys.are_apart(ours, theirs)
      prove every at in 0..min(ours.size, theirs.size) {
        if keys.never_equal(ours[at], theirs[at]) { a.key[at] != b.key[at] }
      } by {
        is_made(a.effect.key[at], pair.world, pair.attempts.0, a.path)
        is_made(b.effect.key[at], pair.world, pair.attempts.1, b.path)
      }
    } else if a.path != b.path and keeps_promises(pair.world, a, b) {
      depth = keys.first_difference(a.path, b.path, 0)
      prove first_differ_at(a.path, b.path, depth) and keys.tells_apart(ours, depth)
      prove every at, role in ours {
        if keys.tells_apart([role], depth) { a.key[at] != b.key[at] }
      } by {
        part_differs(a.effect.key[at], role, depth, pair, a.path, b.path)
      }
    }
  }
}

proof fn part_differs(part: Term, role: Role, depth: Int, pair: Pair, a: [Int], b: [Int]) {
  require has_role(part, role), keys.tells_apart([role], depth), first_differ_at(a, b, depth)
  require if unstored(part) is :fields(base, _) { keeps_promise(pair.world, unstored(base), a, b) }
  claim pair.world.value(part, pair.attempts.0, a) != pair.world.value(part, pair.attempts.1, b)

  Pair { world, attempts, .. } = pair
  is_made(part, world, attempts.0, a)
  is_made(part, world, attempts.1, b)
  if unstored(part) is :fields(base, _) {
    is_made(base, world, maker(part, world, attempts.0, a), a)
    is_made(base, world, maker(part, world, attempts.1, b), b)
  }
}

// The attempt that worked out a value, which may then have been saved or cached.
spec fn maker(term: Term, world: World, attempt: Attempt, path: [Int]) -> Attempt {
  match term {
    :saved(site, inner) => maker(inner, world, world.saver(site, path), path)
    :cached(site, inner) => maker(inner, world, world.cacher(site, attempt, path), path)
    else => attempt
  }
}

proof fn is_made(term: Term, world: World, attempt: Attempt, path: [Int]) {
  claim world.value(term, attempt, path)
    == world.value(unstored(term), maker(term, world, attempt, path), path)

  if term is :saved(site, inner) { is_made(inner, world, world.saver(site, path), path) }
  if term is :cached(site, inner) {
    is_made(inner, world, world.cacher(site, attempt, path), path)
  }
}

// Each call's depth is the number of loops around it.
spec fn all_nest(acts: [Act], depth: Int) -> Bool {
  every act in acts { nests(act, depth) }
}

spec fn nests(act: Act, depth: Int) -> Bool {
  match act {
    :call(effect, on_failure) => effect.site.depth == depth and all_nest(on_failure, depth)
    :branch(_, if_true, if_false) => all_nest(if_true, depth) and all_nest(if_false, depth)
    :repeat(_, body) => all_nest(body, depth + 1)
    :stop => true
  }
}

proof fn block_nests(statements: [tree.Statement], context: Context) {
  claim all_nest(acts_of(statements, context), context.depth)

  if statements.last() is some(last) {
    earlier = statements[..statements.size - 1]
    block_nests(earlier, context)
  }
}

spec fn are_from(all_sent: [Sent], effects: [Effect], world: World, attempt: Attempt) -> Bool {
  every sent in all_sent {
    effects.has(sent.effect) and is_sent_by(sent, world, attempt)
  }
}

proof fn acts_send_their_calls(acts: [Act], world: World, attempt: Attempt, path: [Int]) {
  require all_nest(acts, path.size - 1)
  claim are_from(world.run_all(acts, attempt, path).sent, effects_in(acts), world, attempt)

  if acts.last() is some(last) {
    acts_send_their_calls(acts[..acts.size - 1], world, attempt, path)
    act_sends_its_calls(last, world, attempt, path)
  }
}

proof fn act_sends_its_calls(act: Act, world: World, attempt: Attempt, path: [Int]) {
  require nests(act, path.size - 1)
  claim are_from(world.run(act, attempt, path).sent, effects_of(act), world, attempt)

  if act is :call(_, on_failure) { acts_send_their_calls(on_failure, world, attempt, path) }

  // The attempt takes one of the two ways.
  if act is :branch(_, if_true, if_false) {
    acts_send_their_calls(if_true, world, attempt, path)
    acts_send_their_calls(if_false, world, attempt, path)
  }

  if act is :repeat(list, body) {
    passes_send_their_calls(body, world.size(list, attempt, path), world, attempt, path)
  }
}

proof fn passes_send_their_calls(
  body: [Act],
  count: Int,
  world: World,
  attempt: Attempt,
  path: [Int],
) {
  require all_nest(body, path.size)
  claim are_from(
    world.run_passes(body, count, attempt, path).sent,
    effects_in(body),
    world,
    attempt,
  )

  if count > 0 {
    passes_send_their_calls(body, count - 1, world, attempt, path)
    acts_send_their_calls(body, world, attempt, path + [count - 1])
  }
}
