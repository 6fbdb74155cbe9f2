// What the handlers do, with each name traced to its value. The rules work on this.
import ./keys { Part, Role }
import ./source { Place }
import ./stability { Graph, ValueId }
import ./tree { Failure, Storage }

// Positions in the lists of a Flow.
pub type HandlerId = Size
pub type CallId = Size
pub type DecisionId = Size

// One Flow holds the handlers of all the files, since their keys mustn't collide either.
pub data Flow {
  graph: Graph = Graph(),
  values: List<Value> = [],  // There's one for each value in the graph.
  handlers: List<Handler> = [],
  calls: List<Call> = [],
  answering_calls: Map<ValueId, CallId> = Map(),  // for each value that's a partner's answer
  decisions: List<Decision> = [],
  sources: ProofOnly<List<tree.Handler>> = proof_only([]),  // what the handlers were traced from
}

pub data Value {
  text: Text,  // its name, or else its expression
  place: Place,
  role: Role = :other(:anything),
  is_named: Bool = false,
  storage: Storage? = none,  // This is none unless `let`, `save` or `cache` named the value.
  saved_at: Place? = none,   // where a `save` makes a stable copy of it
}

pub data Handler { name: Text, file: Text, place: Place, entries: List<Entry> = [] }

// Something in a handler that's classified for the reader.
pub type Entry = request(ValueId) | value(ValueId) | decision(DecisionId) | key(CallId)

pub data Call {
  handler: HandlerId,
  partner: Text,
  keeps_refusals: Bool,  // Its file declares that of its partner.
  operation: Text,
  place: Place,
  arguments: List<ValueId>,
  key: List<ValueId>,   // This is empty if the call has no key.
  parts: List<Part>,    // what's known of each part of the key
  scopes: List<Scope>,  // the request, and then each loop around the call
}

// Something that a call is repeated for: each request, or each item of a list.
pub data Scope { subject: Text, place: Place, unique_field: Text?, position: Text? }

pub fn Call.name(self) -> Text { "{@partner}.{@operation}" }

pub fn Call.has_stable_key(self, graph: Graph) -> Bool {
  not @key.is_empty() and graph.first_changeable(@key) is none
}

// What steers an attempt: the condition of an `if` or of a failure block, or the list of a `for`.
pub data Decision {
  handler: HandlerId,
  kind: DecisionKind,
  value: ValueId,
  place: Place,
  guard: Guard? = none,
}

pub type DecisionKind =
  | condition
  | failure(CallId, Failure)  // whether the call fails in that way
  | list

// A call that depends on a decision. The opposite outcome may skip it, and send another.
pub data Guard {
  call: CallId,
  outcome: Bool,
  otherwise: CallId?,
  is_in_true_block: Bool = false,  // The call is inside the block that runs if the outcome is true.
}

pub fn Flow.decision_text(self, decision: Decision) -> Text {
  :failure(call, failure) = decision.kind else return @values[decision.value].text
  "{@calls[call].name()} {failure.phrase}"
}

pub fn Flow.key_text(self, call: Call) -> Text {
  parts = call.key.map(part => @values[part].text).join(", ")
  "({parts})"
}
