import ./flow { Flow }
import ./report
import ./rules { Finding }
import ./tracing

// Traces a run of one file, t.flow.
pub fn flow_of_file(text: Str) -> Flow { tracing.add_file(Flow {}, "t.flow", text) }

// Traces a handler whose request is `r`. The body starts on line 2.
pub fn flow_of(body: Str) -> Flow { flow_of_file("handler h(r unique id) \{\n{body}\n\}") }

// Returns what --quiet prints about each handler in a file.
pub fn sections_for(text: Str) -> List<Text> {
  report.check(flow_of_file(text), lists_values: false).sections
}

// Returns the errors of statements that are inside two loops, over `n, x` and then `m, y`. `k` and
// `j` are uuids for the request, and `own` is one for `y`.
pub fn errors_in_loops(statements: Str) -> List<Finding> {
  rules.errors(flow_of("""
    save k = uuid() save j = uuid()
    for n, x in r.items unique id \{ for m, y in x.parts unique id \{
      save own = uuid()
      {statements}
    \} \}
    """))
}
