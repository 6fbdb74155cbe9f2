// Proves that nobody is paid twice, from a handler's source to what its attempts send.
import ./engine { Attempt, Run, World }
import ./fidelity { is_faithful }
import ./flow { Flow, HandlerId }
import ./meaning { Act, Effect, Term, effects_in, effects_of, plan }
import ./plain { Reach, are_settled, is_settled, is_stable, reach_of, reach_of_all }
import ./rules

// Every call has a key, and all attempts at a request send the same calls, with the same keys and
// the same arguments.
pub spec fn never_pays_twice(acts: [Act]) -> Bool {
  (every effect in effects_in(acts) { not effect.key.is_empty() }) and every retry: Retry {
    Retry { world, request, first, second } = retry
    world.sent(acts, request, first) == world.sent(acts, request, second)
  }
}

pub spec data Retry { world: World, request: Int, first: Attempt, second: Attempt }

pub proof fn safe_handlers_never_pay_twice(flow: Flow, handler: HandlerId) {
  require is_faithful(flow), handler < flow.sources.size, rules.is_handler_safe(flow, handler)

  spec acts = plan(handler, flow.sources[handler])
  claim never_pays_twice(acts)

  fidelity.has_its_calls(flow.sources, handler)
  prove send_stable_values(effects_in(acts))
  prove every retry: Retry {
    Retry { world, request, first, second } = retry
    world.sent(acts, request, first) == world.sent(acts, request, second)
  } by {
    acts_agree(acts, false, retry.world, retry.first, retry.second, [retry.request])
  }
}

spec fn send_stable_values(effects: [Effect]) -> Bool {
  every effect in effects {
    (every argument in effect.arguments { is_stable(argument) })
      and every part in effect.key { is_stable(part) }
  }
}

// Whether an attempt has returned only matters if a call can follow.
spec fn agree(one: Run, other: Run, is_followed: Bool) -> Bool {
  one.sent == other.sent and (not is_followed or one.has_returned == other.has_returned)
}

pub proof fn values_agree(term: Term, world: World, a: Attempt, b: Attempt, path: [Int]) {
  claim if is_stable(term) { world.value(term, a, path) == world.value(term, b, path) }

  match term {
    :item(inner, _, _) | :fields(inner, _) => values_agree(inner, world, a, b, path)
    :cached(site, inner) =>
      values_agree(inner, world, world.cacher(site, a, path), world.cacher(site, b, path), path)
    // A computation depends on its operands alone.
    :joined(operands) | :computed(_, operands) | :kept_refusal(_, operands) =>
      all_values_agree(operands, world, a, b, path)
    else => {}
  }
}

proof fn all_values_agree(terms: [Term], world: World, a: Attempt, b: Attempt, path: [Int]) {
  claim if every term in terms { is_stable(term) } {
    terms.map(term => world.value(term, a, path)) == terms.map(term => world.value(term, b, path))
  }

  prove every term in terms {
    if is_stable(term) { world.value(term, a, path) == world.value(term, b, path) }
  } by {
    values_agree(term, world, a, b, path)
  }
}

proof fn acts_agree(
  acts: [Act],
  is_followed: Bool,
  world: World,
  a: Attempt,
  b: Attempt,
  path: [Int],
) {
  require are_settled(acts, is_followed), send_stable_values(effects_in(acts))
  claim agree(world.run_all(acts, a, path), world.run_all(acts, b, path), is_followed)

  if acts.last() is some(last) {
    acts_agree(acts[..acts.size - 1], reach_of(last).leads_to_call(is_followed), world, a, b, path)
    act_agrees(last, is_followed, world, a, b, path)

    // If the last act leads to no call, neither attempt sends anything there.
    act_is_within_reach(last, world, a, path)
    act_is_within_reach(last, world, b, path)  // the other attempt
  }
}

proof fn act_agrees(
  act: Act,
  is_followed: Bool,
  world: World,
  a: Attempt,
  b: Attempt,
  path: [Int],
) {
  require is_settled(act, is_followed), send_stable_values(effects_of(act))
  claim agree(world.run(act, a, path), world.run(act, b, path), is_followed)

  match act {
    :call(effect, on_failure) => {
      all_values_agree(effect.arguments, world, a, b, path)
      all_values_agree(effect.key, world, a, b, path)
      acts_agree(on_failure, is_followed, world, a, b, path)
    }
    :branch(condition, if_true, if_false) => {
      values_agree(condition, world, a, b, path)
      acts_agree(if_true, is_followed, world, a, b, path)
      acts_agree(if_false, is_followed, world, a, b, path)

      // A changeable condition is no guard, so both ways send nothing and end alike.
      acts_are_within_reach(if_true, world, a, path)
      acts_are_within_reach(if_true, world, b, path)   // the other attempt
      acts_are_within_reach(if_false, world, a, path)  // the other way
      acts_are_within_reach(if_false, world, b, path)  // the other way, for the other attempt
    }
    :repeat(list, body) => {
      values_agree(list, world, a, b, path)
      passes_agree(body, world.size(list, a, path), is_followed, world, a, b, path)

      // A changeable list is no guard, so the number of passes makes no difference.
      act_is_within_reach(act, world, a, path)
      act_is_within_reach(act, world, b, path)
    }
    :stop => {}
  }
}

// A return in one pass skips the calls of the later ones.
proof fn passes_agree(
  body: [Act],
  count: Int,
  is_followed: Bool,
  world: World,
  a: Attempt,
  b: Attempt,
  path: [Int],
) {
  spec matters = is_followed or reach_of_all(body).has_call

  require are_settled(body, matters), send_stable_values(effects_in(body))

  claim agree(
    world.run_passes(body, count, a, path),
    world.run_passes(body, count, b, path),
    matters,
  )

  if count > 0 {
    passes_agree(body, count - 1, is_followed, world, a, b, path)
    acts_agree(body, matters, world, a, b, path + [count - 1])
  }
}

spec fn is_within(run: Run, reach: Reach) -> Bool {
  (reach.has_call or run.sent.is_empty())
    and if run.has_returned { reach.may_return } else { reach.may_finish }
}

pub proof fn acts_are_within_reach(acts: [Act], world: World, attempt: Attempt, path: [Int]) {
  claim is_within(world.run_all(acts, attempt, path), reach_of_all(acts))

  if acts.last() is some(last) {
    acts_are_within_reach(acts[..acts.size - 1], world, attempt, path)
    act_is_within_reach(last, world, attempt, path)
  }
}

proof fn act_is_within_reach(act: Act, world: World, attempt: Attempt, path: [Int]) {
  claim is_within(world.run(act, attempt, path), reach_of(act))

  match act {
    :branch(_, if_true, if_false) => {
      // The attempt takes one of the two ways.
      acts_are_within_reach(if_true, world, attempt, path)
      acts_are_within_reach(if_false, world, attempt, path)
    }
    :repeat(list, body) =>
      passes_are_within_reach(body, world.size(list, attempt, path), world, attempt, path)
    :call(_, on_failure) => acts_are_within_reach(on_failure, world, attempt, path)
    :stop => {}
  }
}

proof fn passes_are_within_reach(
  body: [Act],
  count: Int,
  world: World,
  attempt: Attempt,
  path: [Int],
) {
  claim is_within(
    world.run_passes(body, count, attempt, path),
    reach_of_all(body).or_else(Reach {}),
  )

  if count > 0 {
    passes_are_within_reach(body, count - 1, world, attempt, path)
    acts_are_within_reach(body, world, attempt, path + [count - 1])
  }
}
