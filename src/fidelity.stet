// What it takes for a Flow to be true to the handlers that it was traced from.
import ./flow { Flow }
import ./meaning { Term }
import ./plain
import ./stability { ValueId }

// The value has the class and the role that the plain rules give the term.
pub spec fn describes(flow: Flow, id: ValueId, term: Term) -> Bool {
  id < flow.values.size
    and id < flow.graph.causes.size
    and (flow.graph.causes[id] is none) == plain.is_stable(term)
    and plain.has_role(term, flow.values[id].role)
}

// Tracing adds values, and never changes the class or the role of an earlier one.
pub spec fn keeps_values(before: Flow, after: Flow) -> Bool {
  before.values.size <= after.values.size
    and before.graph.causes.size <= after.graph.causes.size
    and (every id, value in before.values { after.values[id].role == value.role })
    and (every id, cause in before.graph.causes { after.graph.causes[id] == cause })
}
