// Prints a handler's values, conditions and keys, each classed as stable or changeable.
import ./flow { Entry, Flow, Handler }
import ./stability { ValueId }
import ./tree { Source }

// A longer text pushes its own reason to the right, and not everyone's.
const max_aligned_width = 48

type Row { line: Int, kind: Text, text: Text, values: List<ValueId>, remark: Text = "" }

pub fn table_of(flow: Flow, handler: Handler) -> Text {
  rows = handler.entries.map(entry => row_for(flow, entry))
  width = rows.map(row => row.text.char_count()).filter(n => n <= max_aligned_width).max() else 0
  var lines = ""
  for row in rows {
    changeable = flow.graph.first_changeable(row.values)
    class = if row.values.is_empty() {
      "missing"
    } else if changeable is none {
      "stable"
    } else {
      "changeable"
    }

    cause = changeable.map(id => cause_of(flow, id)) else ""
    reason = [cause, row.remark].filter(text => not text.is_empty()).join("; ")
    start = "{row.line}".pad_start(6) + "  {class.pad_end(10)}  {row.kind.pad_end(9)}"
    lines.add("{start}  {row.text.pad_end(width)}  {reason}".trim_end())
    lines.add("\n")
  }

  lines
}

fn row_for(flow: Flow, entry: Entry) -> Row {
  match entry {
    :request(id) => value_row(flow, "request", id)
    :value(id) => value_row(flow, "value", id)
    :decision(id) => {
      decision = flow.decisions[id]
      text = flow.decision_text(decision)
      remark = if decision.guard is some(guard) {
        "guards {flow.calls[guard.call].name()}"
      } else {
        "guards no call"
      }

      kind = match decision.kind {
        :condition | :failure(_, _) => "condition"
        :list => "list"
      }

      Row { line: decision.place.line, kind, text, values: [decision.value], remark }
    }
    :key(id) => {
      call = flow.calls[id]
      text = if call.key.is_empty() { call.name() } else { "{call.name()} {flow.key_text(call)}" }
      Row { line: call.place.line, kind: "key", text, values: call.key }
    }
  }
}

fn value_row(flow: Flow, kind: Str, id: ValueId) -> Row {
  value = flow.values[id]
  remark = if value.storage == :checkpoint { "saved in a checkpoint" } else { "" }
  Row { line: value.place.line, kind, text: value.text, values: [id], remark }
}

// Says which outside value makes a changeable one change.
pub fn cause_of(flow: Flow, id: ValueId) -> Text {
  cause = flow.graph.causes[id] else panic("the value is changeable")
  :outside(origin) = flow.graph.recipes[cause] else panic("a cause is an outside value")
  value = flow.values[cause]
  "{value.text} on line {value.place.line} {behavior(origin)}"
}

table behavior(origin: Source) -> Str {
  :clock           => "reads the clock"
  :random or :uuid => "is random"
  :lookup          => "reads data that others can change"
  :answer          => "may answer a retry differently"
  :timeout         => "may time out on any attempt"
  :refusal         => "may refuse one attempt and accept another"
}
