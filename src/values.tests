// Writes values in every way that README.md allows, with no parentheses that weren't drawn.
import ./helpers { flow_of }

type Value =
  | atom(Atom)
  | prefixed(Prefix, Value)
  | joined(Value, Operator, Value)
  | choice(Value, Value, Value)
  | grouped(Value)
  | field_of(Value)
  | applied(Function, Value, Value)

table Atom | text: Str      | is_outside: Bool {
  whole    | "7"            | false
  decimal  | "0.5"          | false
  quoted   | `"if"`         | false
  yes      | "true"         | false
  no       | "false"        | false
  request  | "r"            | false
  path     | "r.payer.bank" | false
  clock    | "now()"        | true
  dice     | "random()"     | true
  id       | "uuid()"       | true
}

table Prefix | text: Str {
  negation   | "not"
  minus      | "-"
}

const operators: List<Text> = [
  "+", "-", "*", "/", "%", "==", "!=", "<", "<=", ">", ">=", "and", "or",
]

type Operator = Int where 0 <= it < operators.size
type Function = size | min | max | hash | lookup

fn spelled(value: Value) -> Text {
  match value {
    :atom(atom) => atom.text
    :prefixed(prefix, a) => "{prefix.text} {spelled(a)}"
    :joined(a, operator, b) => "{spelled(a)} {operators[operator]} {spelled(b)}"
    :choice(a, b, c) => "if {spelled(a)} then {spelled(b)} else {spelled(c)}"
    :grouped(a) => "({spelled(a)})"
    :field_of(a) => "({spelled(a)}).amount"
    :applied(function, a, b) => "{function.name}({spelled(a)}, {spelled(b)})"
  }
}

fn can_change(value: Value) -> Bool {
  match value {
    :atom(atom) => atom.is_outside
    :prefixed(_, a) | :grouped(a) | :field_of(a) => can_change(a)
    :joined(a, _, b) => can_change(a) or can_change(b)
    :choice(a, b, c) => can_change(a) or can_change(b) or can_change(c)
    :applied(function, a, b) => function == :lookup or can_change(a) or can_change(b)
  }
}

test "any value is read whole, and is changeable just when a part of it is" (value: Value) {
  text = spelled(value)
  traced = flow_of("if {text} \{ call p.op({text}) key ({text}) \}")
  call = traced.calls[0]
  for id in [traced.decisions[0].value, call.arguments[0], call.key[0]] {
    expect traced.graph.is_stable(id) == not can_change(value)
  }
}

// One changeable part among stable ones is what a parser could lose without anyone noticing.
test "a value is changeable wherever its one outside part stands" {
  shapes: List<Text> = [
    "_ + _ * _ - _",
    "not _ and - _ or _",
    "if _ then _ else _",
    "_ < if _ then _ else _ + _",
    "(_).amount",
    "max(_, _, _)",
  ]

  pieces = each(shapes).replace("_", each(shapes)).split('_').list()
  for at in 1..pieces.size {
    text = "{pieces[..at].join("r")}now(){pieces[at..].join("r")}"
    traced = flow_of("call p.op() key ({text})")
    expect not traced.graph.is_stable(traced.calls[0].key[0])
  }
}
