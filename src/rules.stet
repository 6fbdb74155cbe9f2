// Decides whether handlers are safe to retry, and finds each reason why not.
import ./flow { Call, CallId, Decision, DecisionId, Flow }
import ./stability { Graph, ValueId, agree, are_retries }

// A problem, and the call at which it shows.
pub data Finding { call: CallId, problem: Problem }

pub type Problem = no_key | changeable_key | changeable_guard(DecisionId)

pub fn errors(flow: Flow) -> List<Finding> {
  claim result.is_empty() == is_safe(flow)

  key_changes(flow) + guard_changes(flow)
}

pub spec fn is_safe(flow: Flow) -> Bool { has_stable_keys(flow) and has_stable_guards(flow) }

spec fn is_stable(graph: Graph, id: ValueId) -> Bool {
  id < graph.causes.size and graph.causes[id] is none
}

spec fn has_stable_keys(flow: Flow) -> Bool {
  every call in flow.calls {
    call.key.size > 0 and every part in call.key { is_stable(flow.graph, part) }
  }
}

fn key_changes(flow: Flow) -> List<Finding> {
  claim result.is_empty() == has_stable_keys(flow)

  var found = List<Finding>()
  for id, call in flow.calls {
    if call.key.is_empty() {
      found.push(Finding { call: id, problem: :no_key })
    } else if flow.graph.first_changeable(call.key) is not none {
      found.push(Finding { call: id, problem: :changeable_key })
    }
  }

  found
}

spec fn has_stable_guards(flow: Flow) -> Bool {
  every decision in flow.decisions {
    decision.guard is none or is_stable(flow.graph, decision.value)
  }
}

fn guard_changes(flow: Flow) -> List<Finding> {
  claim result.is_empty() == has_stable_guards(flow)

  var found = List<Finding>()
  for id, decision in flow.decisions {
    if decision.guard is some(guard) and not flow.graph.is_stable(decision.value) {
      found.push(Finding { call: guard.call, problem: :changeable_guard(id) })
    }
  }

  found
}

// Nobody is paid twice: each part of each key is the same on every attempt.
pub proof fn retries_reuse_keys(flow: Flow, attempts: [List<Int>], call: Call, part: ValueId) {
  require is_safe(flow), are_retries(flow.graph.recipes, attempts)
  require flow.calls.has(call), call.key.has(part)
  claim agree(attempts, part)

  stability.stable_values_never_change(flow.graph, attempts, part)
}

// No retry goes another way: what guards a call is the same on every attempt.
pub proof fn retries_decide_alike(flow: Flow, attempts: [List<Int>], decision: Decision) {
  require is_safe(flow), are_retries(flow.graph.recipes, attempts)
  require flow.decisions.has(decision), decision.guard is not none
  claim agree(attempts, decision.value)

  stability.stable_values_never_change(flow.graph, attempts, decision.value)
}
