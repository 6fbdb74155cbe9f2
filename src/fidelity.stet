// What it takes for a Flow to be true to the handlers that it was traced from.
import ./flow { Call, Flow }
import ./meaning { Effect, Term, all_effects }
import ./plain
import ./stability { ValueId }

pub spec fn is_faithful(flow: Flow) -> Bool {
  flow.values.size == flow.graph.causes.size
    and flow.handlers.size == flow.sources.size
    and (every id, handler in flow.handlers { handler.name == flow.sources[id].name.text })
    and has_calls(flow, all_effects(flow.sources))
}

// No call is left out. Each has every part of its key, and a scope for each loop around it.
pub spec fn has_calls(flow: Flow, effects: [Effect]) -> Bool {
  flow.calls.size == effects.size
    and every id, call in flow.calls { makes(flow, call, effects[id]) }
}

pub spec fn makes(flow: Flow, call: Call, effect: Effect) -> Bool {
  call.handler == effect.site.handler
    and call.place == effect.site.place
    and call.scopes.size == 1 + effect.site.depth
    and call.key.size == effect.key.size
    and call.roles.size == effect.key.size
    and every at, part in effect.key {
      describes(flow, call.key[at], part) and plain.has_role(part, call.roles[at])
    }
}

// The value has the class and the role that the plain rules give the term.
pub spec fn describes(flow: Flow, id: ValueId, term: Term) -> Bool {
  id < flow.values.size
    and id < flow.graph.causes.size
    and (flow.graph.causes[id] is none) == plain.is_stable(term)
    and plain.has_role(term, flow.values[id].role)
}

// Tracing adds values, and never changes the class or the role of an earlier one.
pub spec fn keeps_values(before: Flow, after: Flow) -> Bool {
  before.values.size <= after.values.size
    and before.graph.causes.size <= after.graph.causes.size
    and (every id, value in before.values { after.values[id].role == value.role })
    and (every id, cause in before.graph.causes { after.graph.causes[id] == cause })
}
