// Puts the whole report together, a handler at a time.
import ./classes
import ./collisions
import ./explain { Explanation }
import ./fallbacks
import ./fidelity
import ./flow { Flow, Handler }
import ./meaning { plan }
import ./retries
import ./rules

// There's a section for each handler.
pub data Report { sections: List<Text>, is_safe: Bool }

pub fn Report.text(self) -> Text { @sections.join("\n") }

pub fn check(flow: Flow, lists_values: Bool) -> Report {
  proved require fidelity.is_faithful(flow)
  claim result.is_safe == rules.is_safe(flow)
  claim result.sections.size == flow.handlers.size
  claim every id, handler in flow.handlers {
    gives_verdict(result.sections[id], handler, rules.is_handler_safe(flow, id))
  }

  // A handler that the report calls safe does no harm.
  claim every id, handler in flow.handlers {
    if gives_verdict(result.sections[id], handler, true) {
      retries.never_pays_twice(plan(id, flow.sources[id]))
        and fallbacks.never_pays_both_ways(plan(id, flow.sources[id]))
        and collisions.never_shares_a_key(flow.sources, id)
    }
  } by {
    has_one_verdict(result.sections[id], handler)
    if rules.is_handler_safe(flow, id) {
      retries.safe_handlers_never_pay_twice(flow, id)
      fallbacks.safe_handlers_never_pay_both_ways(flow, id)
      collisions.safe_handlers_never_share_a_key(flow, id)
    }
  }

  errors = rules.errors(flow)
  is_safe = verdicts(flow.handlers.size, errors)
  by_handler = explanations(flow, errors)
  var sections = List<Text>()
  for id, handler in flow.handlers {
    sections.push(heading(handler, is_safe[id]) + body(flow, handler, by_handler[id], lists_values))
  }

  Report { sections, is_safe: errors.is_empty() }
}

pub spec fn gives_verdict(section: [u8], handler: Handler, is_safe: Bool) -> Bool {
  start = "{handler.file}:{handler.place.line}: handler {handler.name}"
  if is_safe {
    "{start} is safe to retry\n".bytes.is_prefix_of(section)
  } else {
    "{start} is NOT safe to retry\n".bytes.is_prefix_of(section)
  }
}

proof fn has_one_verdict(section: [u8], handler: Handler) {
  claim not (gives_verdict(section, handler, true) and gives_verdict(section, handler, false))
}

// Says whether each handler is safe. How an error is worded has no say in that.
fn verdicts(handler_count: Size, errors: [rules.Finding]) -> List<Bool> {
  claim result.size == handler_count
  claim every id, is_safe in result { is_safe == rules.clears(errors, id) }

  var is_safe = List.filled(handler_count, true)
  for found in errors { is_safe[found.handler] = false }
  is_safe
}

fn heading(handler: Handler, is_safe: Bool) -> Text {
  verdict = if is_safe { "is safe to retry" } else { "is NOT safe to retry" }
  "{handler.file}:{handler.place.line}: handler {handler.name} {verdict}\n"
}

// Returns each handler's errors, in words.
fn explanations(flow: Flow, errors: [rules.Finding]) -> List<List<Explanation>> {
  var by_handler = List.filled(flow.handlers.size, List<Explanation>())
  for found in errors { by_handler[found.handler].push(explain.finding(flow, found)) }
  by_handler
}

fn body(flow: Flow, handler: Handler, explained: [Explanation], lists_values: Bool) -> Text {
  var text = if lists_values { classes.table_of(flow, handler) } else { "" }
  for explanation in explained.sorted_by(one => (one.place.line, one.place.column)) {
    text.add("\n{paragraph(handler, explanation)}")
  }

  text
}

fn paragraph(handler: Handler, explanation: Explanation) -> Text {
  Explanation { place, summary, details } = explanation
  var text = "{handler.file}:{place.line}:{place.column}: error: {summary}\n"
  for detail in details {
    text.add("  {(detail.label + ":").pad_end(7)}{detail.text}\n")
  }

  text
}
