// Puts the whole report together, a handler at a time.
import ./classes
import ./explain { Explanation }
import ./flow { Flow, Handler }
import ./rules

pub data Report { text: Text, is_safe: Bool }

pub fn check(flow: Flow, lists_values: Bool) -> Report {
  claim result.is_safe == rules.is_safe(flow)

  errors = rules.errors(flow)
  Report { text: write(flow, errors, lists_values), is_safe: errors.is_empty() }
}

fn write(flow: Flow, errors: [rules.Finding], lists_values: Bool) -> Text {
  var by_handler = List.filled(flow.handlers.size, List<Explanation>())
  for found in errors {
    by_handler[flow.calls[found.call].handler].push(explain.finding(flow, found))
  }

  for call in flow.calls {
    if rules.has_changeable_arguments(flow.graph, call) {
      by_handler[call.handler].push(explain.changeable_arguments(flow, call))
    }
  }

  var sections = List<Text>()
  for id, handler in flow.handlers {
    explanations = by_handler[id].sorted_by(one => (one.place.line, one.place.column))
    has_error = explanations.any(one => one.severity == :error)
    verdict = if has_error { "is NOT safe to retry" } else { "is safe to retry" }
    var section = "{handler.file}:{handler.place.line}: handler {handler.name} {verdict}\n"
    if lists_values { section.add(classes.table_of(flow, handler)) }
    sections.push(section)
    for explanation in explanations { sections.push(paragraph(handler, explanation)) }
  }

  sections.join("\n")
}

fn paragraph(handler: Handler, explanation: Explanation) -> Text {
  Explanation { place, severity, summary, details } = explanation
  var text = "{handler.file}:{place.line}:{place.column}: {severity.name}: {summary}\n"
  for detail in details {
    text.add("  {(detail.label + ":").pad_end(7)}{detail.text}\n")
  }

  text
}
