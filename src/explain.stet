// Words each finding: what's wrong, the crash that shows it, and how to mend it.
import ./classes { cause_of }
import ./flow { Call, Decision, Flow, Guard }
import ./rules { Finding }
import ./source { Place }
import ./stability { ValueId }
import ./tree { Failure }

// A longer trace skips from here to its cause.
const max_trace_names = 8

pub data Explanation { place: Place, summary: Text, details: List<Detail> }
pub data Detail { label: Text, text: Text }

fn detail(label: Str, text: Str) -> Detail { Detail { label, text } }

pub fn finding(flow: Flow, found: Finding) -> Explanation {
  call = flow.calls[found.call]
  match found.problem {
    :no_key => no_key(call)
    :changeable_key => changeable_key(flow, call)
    :changeable_guard(id) => changeable_guard(flow, flow.decisions[id])
    :same_key_in_scope(depth) => same_key_in_scope(flow, call, depth)
    :shared_key(other) => shared_key(flow, call, flow.calls[other])
    :changeable_arguments => changeable_arguments(flow, call)
  }
}

fn no_key(call: Call) -> Explanation {
  var details: List<Detail> = [
    crash_after(call),
    detail("retry", "sends it again, and {call.partner} can't tell that it's a duplicate"),
    detail("fix", "add `key (...)`, with a label for this call and the request's unique field"),
  ]

  for depth in 1..call.scopes.size { details.push(add_identity(call, depth)) }
  summary = "{call.name()} could be sent twice, because it has no key"
  Explanation { place: call.place, summary, details }
}

fn changeable_key(flow: Flow, call: Call) -> Explanation {
  parts = call.key.filter(part => not flow.graph.is_stable(part))
  var details: List<Detail> = [detail("key", flow.key_text(call))]
  for part in parts { details += trace(flow, part, call.place) }
  details += [
    crash_after(call),
    detail("retry", "makes a different key, so {call.partner} acts on the call a second time"),
    save_first(flow, parts[0]),
  ]

  summary = "{call.name()} could be sent twice, because its key can change on a retry"
  Explanation { place: call.place, summary, details }
}

fn changeable_guard(flow: Flow, decision: Decision) -> Explanation {
  guard = decision.guard else panic("only a guard is reported")
  match decision.kind {
    :condition => changeable_condition(flow, decision, guard)
    :failure(id, failure) => changeable_failure(flow, decision, guard, flow.calls[id], failure)
    :list => changeable_list(flow, decision, flow.calls[guard.call])
  }
}

fn changeable_condition(flow: Flow, decision: Decision, guard: Guard) -> Explanation {
  var ending: List<Detail> = [save_first(flow, decision.value)]
  if answering_call(flow, decision.value) is some(call) { ending.push(fallback_note(call)) }
  different_branch(flow, decision, guard, ending)
}

// Once its answer is saved, a fallback is called safe like any other `if`.
fn fallback_note(call: Call) -> Detail {
  advice = "use `on refusal` instead, since {call.partner} may still act on a retry"
  detail("note", "if this tests whether {call.name()} failed, {advice}")
}

fn changeable_failure(
  flow: Flow,
  decision: Decision,
  guard: Guard,
  failed: Call,
  failure: Failure,
) -> Explanation {
  var ending = List<Detail>()
  if guard.is_in_true_block {
    fallback = flow.calls[guard.call]
    harm = "{failed.partner} may act on {failed.name()} even though {fallback.name()} was sent"
    ending.push(detail("harm", harm))
  }

  ending.push(detail("fix", failure_fix(failed, failure)))
  different_branch(flow, decision, guard, ending)
}

// A save is no help here, since a retry sends the call again.
fn failure_fix(call: Call, failure: Failure) -> Text {
  match failure {
    :timeout => "remove `on timeout`, so that the handler is retried with the same key"
    :refusal if call.keeps_refusals => "give {call.name()} a key that can't change"
    :refusal => "declare `partner {call.partner} keeps refusals`, if {call.partner} promises that"
  }
}

// Tells how a retry could go the other way, at an `if` or a failure block.
fn different_branch(
  flow: Flow,
  decision: Decision,
  guard: Guard,
  take ending: List<Detail>,
) -> Explanation {
  call = flow.calls[guard.call]
  instead = if guard.otherwise is some(other) {
    "may also send {flow.calls[other].name()} on line {flow.calls[other].place.line}"
  } else {
    "may carry on as if {call.name()} had never been sent"
  }

  var details = trace(flow, decision.value, decision.place)
  details += [
    detail("first", "finds it {guard.outcome}, and goes on to send {call.name()}"),
    crash_after(call),
    detail("retry", "finds it {not guard.outcome}, and {instead}"),
  ]

  text = flow.decision_text(decision)
  summary = "a retry could take a different branch, because `{text}` can change"
  Explanation { place: decision.place, summary, details: details + ending }
}

fn changeable_list(flow: Flow, decision: Decision, call: Call) -> Explanation {
  var details = trace(flow, decision.value, decision.place)
  retry = "finds items added, gone or moved, so {call.name()} may be repeated or skipped"
  details += [crash_after(call), detail("retry", retry), save_first(flow, decision.value)]
  text = flow.decision_text(decision)
  summary = "a retry could loop over different items, because `{text}` can change"
  Explanation { place: decision.place, summary, details }
}

fn same_key_in_scope(flow: Flow, call: Call, depth: Size) -> Explanation {
  scope = call.scopes[depth]
  subjects = if depth == 0 { "requests" } else { "items of the loop on line {scope.place.line}" }
  Explanation {
    place: call.place,
    summary: "{call.name()} could use one key for different {subjects}",
    details: [
      detail("key", flow.key_text(call)),
      detail("harm", "{call.partner} ignores the later one as a duplicate, even with no crash"),
      add_identity(call, depth),
      new_key_note(),
    ],
  }
}

fn new_key_note() -> Detail {
  detail("note", "a new key can repeat a call that's in flight, so let open requests finish first")
}

// Says what would tell the requests apart, or the items of one of the loops around the call.
fn add_identity(call: Call, depth: Size) -> Detail {
  scope = call.scopes[depth]
  identity = if scope.unique_field is some(field) {
    "add {scope.subject}.{field}"
  } else if scope.position is some(position) {
    "add {position}"
  } else if depth == 0 {
    "declare `{scope.subject} unique FIELD`, and add that field"
  } else {
    "declare `unique FIELD` after the list, and add that field of {scope.subject}"
  }

  detail("fix", "{identity} to the key, as a part of its own")
}

fn shared_key(flow: Flow, call: Call, other: Call) -> Explanation {
  handler = flow.handlers[other.handler]
  whereabouts = if other.handler == call.handler {
    "on line {other.place.line}"
  } else {
    "in handler {handler.name}, at {handler.file}:{other.place.line}"
  }

  Explanation {
    place: call.place,
    summary: "{call.name()} could share its key with {other.name()} {whereabouts}",
    details: [
      detail("key", flow.key_text(call)),
      detail("other", flow.key_text(other)),
      detail("harm", "whichever is sent second can be ignored as a duplicate, even with no crash"),
      detail("fix", "start each key with a label that no other call uses"),
      new_key_note(),
    ],
  }
}

fn changeable_arguments(flow: Flow, call: Call) -> Explanation {
  arguments = call.arguments.filter(argument => not flow.graph.is_stable(argument))
  var details = arguments.flat_map(argument => trace(flow, argument, call.place))
  details += [
    crash_after(call),
    detail(
      "retry",
      "is ignored as a duplicate, and goes on with values that {call.partner} didn't use",
    ),
    save_first(flow, arguments[0]),
  ]

  summary = "a retry could send {call.name()} with other arguments, under the same key"
  Explanation { place: call.place, summary, details }
}

// Every attempt starts from the top, so a crash at any later point does the same harm.
fn crash_after(call: Call) -> Detail {
  moment = "once {call.partner} has accepted the call, and before the handler replies"
  detail("crash", "after {call.name()} on line {call.place.line}, {moment}")
}

// Follows a changeable value back to its cause, and says why any save on the way didn't help.
fn trace(flow: Flow, start: ValueId, used: Place) -> List<Detail> {
  var hops = List<Text>(), notes = List<Detail>(), id = start
  while flow.graph.recipes[id] is :derived(inputs) {
    if hops.size == max_trace_names {
      hops.push("...")
      break
    }

    value = flow.values[id]
    if id == start or value.is_named { hops.push("{value.text} on line {value.place.line}") }
    if value.storage == :cache {
      notes.push(detail("note", "{value.text} is only cached, and a crash can lose a cache"))
    }

    if value.saved_at is some(saved) {
      why = if saved.is_after(used) { "that's too late" } else { "this uses it without that save" }
      notes.push(detail("note", "{value.text} is saved on line {saved.line}, but {why}"))
    }

    id = flow.graph.first_changeable(inputs) else panic("a changeable value has a changeable input")
  }

  hops.push(cause_of(flow, start))
  notes.insert(0, detail("trace", hops.join(" <- ")))
  notes
}

fn save_first(flow: Flow, id: ValueId) -> Detail {
  cause = flow.graph.causes[id] else panic("the value is changeable")
  value = flow.values[cause]
  source = if answering_call(flow, id) is some(call) {
    "call {call.name()}(...)"
  } else {
    value.text
  }

  example = "save NAME = {source}"
  detail("fix", "save the value from line {value.place.line} before it's used, as in `{example}`")
}

// If a call's answer is what makes the value changeable, returns that call.
fn answering_call(flow: Flow, id: ValueId) -> read Call? {
  cause = try flow.graph.causes[id]
  flow.calls[try flow.answering_calls.get(cause)]
}
