// Proves that no fallback pays a second time, from a handler's source to what its attempts send.
import ./engine { Attempt, Run, World }
import ./fidelity { is_faithful }
import ./flow { Flow, HandlerId }
import ./meaning { Act, Context, Effect, acts_of, plan, term_of_failure }
import ./plain { are_settled, is_settled, reach_of, reach_of_all }
import ./retries { Retry }
import ./rules
import ./tree

// If one attempt sends a call from another call's failure blocks, then no attempt at that request
// has the other call acted on, for the same items.
pub spec fn never_pays_both_ways(acts: [Act]) -> Bool {
  every retry: Retry {
    Retry { world, request, first, second } = retry
    are_refused(world.run_all(acts, first, [request]), world, second)
  }
}

spec fn are_refused(run: Run, world: World, attempt: Attempt) -> Bool {
  every sent in run.replaced { world.refuses(sent.effect, attempt, sent.path) }
}

pub proof fn safe_handlers_never_pay_both_ways(flow: Flow, handler: HandlerId) {
  require is_faithful(flow), handler < flow.sources.size, rules.is_handler_safe(flow, handler)

  spec acts = plan(handler, flow.sources[handler])
  claim never_pays_both_ways(acts)

  block_asks(flow.sources[handler].body, meaning.at_start(handler, flow.sources[handler]))
  prove every retry: Retry {
    Retry { world, request, first, second } = retry
    are_refused(world.run_all(acts, first, [request]), world, second)
  } by {
    acts_replace_refusals(acts, false, retry.world, retry.first, retry.second, [retry.request])
  }
}

// A call's failure blocks only run by way of a branch on its own timeout, or on its own refusal.
spec fn all_ask(acts: [Act]) -> Bool {
  every act in acts { asks(act) }
}

spec fn asks(act: Act) -> Bool {
  match act {
    :call(effect, on_failure) => branches_on_failure(effect, on_failure) and all_ask(on_failure)
    :branch(_, if_true, if_false) => all_ask(if_true) and all_ask(if_false)
    :repeat(_, body) => all_ask(body)
    :stop => true
  }
}

spec fn branches_on_failure(effect: Effect, on_failure: [Act]) -> Bool {
  [:branch(condition, _, if_false)] = on_failure else return on_failure.is_empty()
  condition == term_of_failure(:timeout, effect)
    or (condition == term_of_failure(:refusal, effect) and if_false.is_empty())
}

proof fn block_asks(statements: [tree.Statement], context: Context) {
  claim all_ask(acts_of(statements, context))

  if statements.last() is some(last) {
    earlier = statements[..statements.size - 1]
    block_asks(earlier, context)
  }
}

proof fn acts_replace_refusals(
  acts: [Act],
  is_followed: Bool,
  world: World,
  a: Attempt,
  b: Attempt,
  path: [Int],
) {
  require are_settled(acts, is_followed), all_ask(acts)
  claim are_refused(world.run_all(acts, a, path), world, b)

  if acts.last() is some(last) {
    leads_to_call = reach_of(last).leads_to_call(is_followed)
    acts_replace_refusals(acts[..acts.size - 1], leads_to_call, world, a, b, path)
    act_replaces_refusals(last, is_followed, world, a, b, path)
  }
}

proof fn act_replaces_refusals(
  act: Act,
  is_followed: Bool,
  world: World,
  a: Attempt,
  b: Attempt,
  path: [Int],
) {
  require is_settled(act, is_followed), asks(act)
  claim are_refused(world.run(act, a, path), world, b)

  match act {
    :call(effect, on_failure) => {
      // A call inside the blocks may have blocks of its own.
      acts_replace_refusals(on_failure, is_followed, world, a, b, path)

      // If the blocks send a call, their branch is a guard. So it's stable, which a timeout isn't.
      retries.acts_are_within_reach(on_failure, world, a, path)
      retries.values_agree(term_of_failure(:refusal, effect), world, a, b, path)
    }
    :branch(_, if_true, if_false) => {
      // The attempt takes one of the two ways.
      acts_replace_refusals(if_true, is_followed, world, a, b, path)
      acts_replace_refusals(if_false, is_followed, world, a, b, path)
    }
    :repeat(list, body) => {
      matters = is_followed or reach_of_all(body).has_call
      passes_replace_refusals(body, world.size(list, a, path), matters, world, a, b, path)
    }
    :stop => {}
  }
}

proof fn passes_replace_refusals(
  body: [Act],
  count: Int,
  is_followed: Bool,
  world: World,
  a: Attempt,
  b: Attempt,
  path: [Int],
) {
  require are_settled(body, is_followed), all_ask(body)
  claim are_refused(world.run_passes(body, count, a, path), world, b)

  if count > 0 {
    passes_replace_refusals(body, count - 1, is_followed, world, a, b, path)
    acts_replace_refusals(body, is_followed, world, a, b, path + [count - 1])
  }
}
