// Decides whether handlers are safe to retry, and finds each reason why not.
import parallel
import ./engine { Uuids }
import ./flow { Call, CallId, Decision, DecisionId, Flow, HandlerId }
import ./keys
import ./stability { Graph, ValueId }

// A problem, the handler that it makes unsafe, and the call at which it shows.
pub data Finding { handler: HandlerId, call: CallId, problem: Problem }

pub type Problem =
  | no_key
  | changeable_key
  | changeable_guard(DecisionId)
  | same_key_in_scope(depth: Size)
  | shared_key(other: CallId)
  | changeable_arguments

pub fn errors(flow: Flow) -> List<Finding> {
  claim result.is_empty() == is_safe(flow)
  claim every handler: HandlerId { clears(result, handler) == is_handler_safe(flow, handler) }

  // A call's errors are printed in this order.
  key_changes(flow)
    + guard_changes(flow)
    + keys_repeated_in_scope(flow)
    + shared_keys(flow.calls)
    + argument_changes(flow)
}

pub spec fn is_safe(flow: Flow) -> Bool {
  every handler: HandlerId { is_handler_safe(flow, handler) }
}

pub spec fn is_handler_safe(flow: Flow, handler: Int) -> Bool {
  has_stable_keys(flow, handler)
    and has_stable_arguments(flow, handler)
    and has_stable_guards(flow, handler)
    and separates_subjects(flow, handler)
    and separates_calls(flow.calls, handler)
}

pub spec fn clears(findings: [Finding], handler: Int) -> Bool {
  every found in findings { found.handler != handler }
}

pub spec fn is_stable(graph: Graph, id: ValueId) -> Bool {
  id < graph.causes.size and graph.causes[id] is none
}

spec fn has_stable_keys(flow: Flow, handler: Int) -> Bool {
  every call in flow.calls {
    if call.handler == handler {
      call.key.size > 0 and every part in call.key { is_stable(flow.graph, part) }
    }
  }
}

fn key_changes(flow: Flow) -> List<Finding> {
  claim every handler: HandlerId { clears(result, handler) == has_stable_keys(flow, handler) }

  var found = List<Finding>()
  for id, call in flow.calls {
    if call.key.is_empty() {
      found.push(Finding { handler: call.handler, call: id, problem: :no_key })
    } else if flow.graph.first_changeable(call.key) is not none {
      found.push(Finding { handler: call.handler, call: id, problem: :changeable_key })
    }
  }

  found
}

spec fn has_stable_arguments(flow: Flow, handler: Int) -> Bool {
  every call in flow.calls {
    if call.handler == handler {
      every argument in call.arguments { is_stable(flow.graph, argument) }
    }
  }
}

// A call whose key is missing or changeable is left to `key_changes`.
fn argument_changes(flow: Flow) -> List<Finding> {
  claim every handler: HandlerId {
    if has_stable_keys(flow, handler) {
      clears(result, handler) == has_stable_arguments(flow, handler)
    }
  }

  var found = List<Finding>()
  for id, call in flow.calls {
    if has_changeable_arguments(flow.graph, call) {
      found.push(Finding { handler: call.handler, call: id, problem: :changeable_arguments })
    }
  }

  found
}

// The partner ignores the retry of such a call, so nothing repeats. But the retry goes on with
// arguments that the partner never acted on.
fn has_changeable_arguments(graph: Graph, call: Call) -> Bool {
  call.has_stable_key(graph) and graph.first_changeable(call.arguments) is not none
}

pub spec fn has_stable_guards(flow: Flow, handler: Int) -> Bool {
  every decision in flow.decisions {
    if decision.handler == handler and decision.guard is not none {
      is_stable(flow.graph, decision.value)
    }
  }
}

fn guard_changes(flow: Flow) -> List<Finding> {
  claim every handler: HandlerId { clears(result, handler) == has_stable_guards(flow, handler) }

  var found = List<Finding>()
  for id, decision in flow.decisions {
    if decision.guard is some(guard) and not flow.graph.is_stable(decision.value) {
      problem = Problem.changeable_guard(id)
      found.push(Finding { handler: decision.handler, call: guard.call, problem })
    }
  }

  found
}

spec fn separates_subjects(flow: Flow, handler: Int) -> Bool {
  every call in flow.calls { call.handler != handler or separates_every_scope(call) }
}

spec fn separates_every_scope(call: Call) -> Bool {
  call.key.size == 0 or every depth in 0..call.scopes.size { keys.separates(call.parts, depth) }
}

fn keys_repeated_in_scope(flow: Flow) -> List<Finding> {
  claim every handler: HandlerId { clears(result, handler) == separates_subjects(flow, handler) }

  var found = List<Finding>()
  for id, call in flow.calls { found += blind_spots(id, call) }
  found
}

fn blind_spots(id: CallId, call: Call) -> List<Finding> {
  claim result.is_empty() == separates_every_scope(call)
  claim every found in result { found.handler == call.handler }

  var found = List<Finding>()
  if call.key.is_empty() { return found }
  for depth in 0..call.scopes.size {
    if not keys.identifies(call.parts, depth) {
      found.push(Finding { handler: call.handler, call: id, problem: :same_key_in_scope(depth) })
    }
  }

  found
}

spec fn separates_calls(calls: [Call], handler: Int) -> Bool {
  every id in 0..calls.size { calls[id].handler != handler or not has_rival(calls, id) }
}

spec fn has_rival(calls: [Call], id: Int) -> Bool {
  any other in 0..calls.size { is_rival(calls, id, other) }
}

// Within a handler, only the later call is blamed. Across handlers both are, since neither is safe.
spec fn is_rival(calls: [Call], id: Int, other: Int) -> Bool {
  0 <= id < calls.size
    and 0 <= other < calls.size
    and calls[id].key.size > 0
    and (other < id or calls[other].handler != calls[id].handler)
    and not keys.are_distinct(calls[id].parts, calls[other].parts)
}

fn shared_keys(calls: [Call]) -> List<Finding> {
  claim every handler: HandlerId { clears(result, handler) == separates_calls(calls, handler) }

  earlier = earlier_matches(calls)
  rivals = parallel.filled_by(calls.size, id => find_rival(calls, id, earlier))
  var found = List<Finding>()
  for id, rival in rivals {
    invariant every handler: HandlerId {
      clears(found, handler)
        == every done in 0..id { calls[done].handler != handler or not has_rival(calls, done) }
    }

    if rival is some(other) {
      found.push(Finding { handler: calls[id].handler, call: id, problem: :shared_key(other) })
    }
  }

  found
}

// Returns the first earlier call whose key each call might share. A call that has none can't be an
// earlier one's rival either, so a safe run compares each pair of keys just once.
fn earlier_matches(calls: [Call]) -> List<CallId?> {
  claim are_earlier_matches(calls, result)

  // A copy has the keys close together in memory, where they're quicker to read again and again.
  all_keys = calls.map(call => call.parts)
  parallel.filled_by(calls.size, id => {
    key = all_keys[id]
    all_keys[..id].find_where(other => keys.may_match(key, other))
  })
}

spec fn are_earlier_matches(calls: [Call], matches: [CallId?]) -> Bool {
  matches.size == calls.size and every id, call in calls {
    (every other in 0..(matches[id] else id).clamp(0, id) {
      keys.are_distinct(call.parts, calls[other].parts)
    })
      and if matches[id] is some(other) {
        other < id and not keys.are_distinct(call.parts, calls[other].parts)
      } else {
        true
      }
  }
}

fn find_rival(calls: [Call], id: CallId, earlier: [CallId?]) -> CallId? {
  proved require are_earlier_matches(calls, earlier)
  claim (result is not none) == has_rival(calls, id)
  claim if result is some(rival) {
    is_rival(calls, id, rival) and every other in 0..rival { not is_rival(calls, id, other) }
  }

  call = calls[id]
  if call.key.is_empty() { return none }
  if earlier[id] is some(other) { return other }
  for other in id + 1..calls.size {
    if earlier[other] is none or calls[other].handler == call.handler { continue }
    if keys.may_match(call.parts, calls[other].parts) { return other }
  }

  none
}

// No payment is dropped as a duplicate of another request's, or another item's.
pub proof fn items_have_own_keys(
  flow: Flow,
  call: Call,
  a: keys.Sending,
  b: keys.Sending,
  uuids: Uuids,
) {
  require is_handler_safe(flow, call.handler), flow.calls.has(call)
  require keys.fits(a, call.parts, uuids),
    keys.fits(b, call.parts, uuids),
    keys.identities_differ(call.parts, a, b)
  require a.path.size == call.scopes.size, b.path.size == call.scopes.size, a.path != b.path
  claim a.key() != b.key()

  keys.subjects_never_share(call.parts, a, b, uuids)
}

// No payment is dropped as a duplicate of another call, even in a handler that isn't safe.
pub proof fn calls_have_own_keys(
  flow: Flow,
  first: CallId,
  second: CallId,
  a: keys.Sending,
  b: keys.Sending,
  uuids: Uuids,
) {
  require first < flow.calls.size, second < flow.calls.size, first != second
  require is_handler_safe(flow, flow.calls[first].handler)
  require keys.fits(a, flow.calls[first].parts, uuids),
    keys.fits(b, flow.calls[second].parts, uuids)
  claim a.key() != b.key()

  keys.calls_never_share(flow.calls[first].parts, a, flow.calls[second].parts, b, uuids)
}
