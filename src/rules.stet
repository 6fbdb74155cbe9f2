// Decides whether handlers are safe to retry, and finds each reason why not.
import ./flow { Call, CallId, Flow }
import ./stability { Graph, ValueId, agree, are_retries }

// A problem, and the call at which it shows.
pub data Finding { call: CallId, problem: Problem }

pub type Problem = no_key | changeable_key

pub fn errors(flow: Flow) -> List<Finding> {
  claim result.is_empty() == has_stable_keys(flow)

  key_changes(flow)
}

spec fn is_stable(graph: Graph, id: ValueId) -> Bool {
  id < graph.causes.size and graph.causes[id] is none
}

pub spec fn has_stable_keys(flow: Flow) -> Bool {
  every call in flow.calls {
    call.key.size > 0 and every part in call.key { is_stable(flow.graph, part) }
  }
}

fn key_changes(flow: Flow) -> List<Finding> {
  claim result.is_empty() == has_stable_keys(flow)

  var found = List<Finding>()
  for id, call in flow.calls {
    if call.key.is_empty() {
      found.push(Finding { call: id, problem: :no_key })
    } else if flow.graph.first_changeable(call.key) is not none {
      found.push(Finding { call: id, problem: :changeable_key })
    }
  }

  found
}

// Nobody is paid twice: each part of each key is the same on every attempt.
pub proof fn retries_reuse_keys(flow: Flow, attempts: [List<Int>], call: Call, part: ValueId) {
  require has_stable_keys(flow), are_retries(flow.graph.recipes, attempts)
  require flow.calls.has(call), call.key.has(part)
  claim agree(attempts, part)

  stability.stable_values_never_change(flow.graph, attempts, part)
}
