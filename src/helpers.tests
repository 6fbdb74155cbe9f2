import ./flow { Flow }
import ./tracing

// Traces a handler whose request is `r`. The body starts on line 2.
pub fn flow_of(body: Str) -> Flow {
  tracing.add_file(Flow {}, "t.flow", "handler h(r unique id) \{\n{body}\n\}")
}
