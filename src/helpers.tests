import ./flow { Flow }
import ./report
import ./tracing

// Traces a handler whose request is `r`. The body starts on line 2.
pub fn flow_of(body: Str) -> Flow {
  tracing.add_file(Flow {}, "t.flow", "handler h(r unique id) \{\n{body}\n\}")
}

// Returns what --quiet prints about each handler in a file.
pub fn sections_for(text: Str) -> List<Text> {
  report.check(tracing.add_file(Flow {}, "t.flow", text), lists_values: false).sections
}
