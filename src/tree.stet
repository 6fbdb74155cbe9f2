// The syntax tree of a workflow file.
import ./source { Place }

pub data Handler {
  name: Name,
  request: Subject,
  body: List<Statement>,
  keepers: Frozen<List<Text>>,  // the partners that keep refusals, as its file declares
}

pub data Name { text: Text, place: Place }

// A request, or a loop's item. Its author promises that no two have the same `unique_field`.
pub data Subject { name: Name, unique_field: Text? }

pub data Statement { action: Action, place: Place }

pub type Action =
  | define(Storage, Name, Expression)
  | store(Storage, Name)  // `save x`, of a value that already has a name
  | call(Call, answer: (Storage, Name)?)
  | branch(condition: Expression, if_true: List<Statement>, if_false: List<Statement>)
  | repeat(Loop)
  | stop(reply: Expression?)

// Where a named value is kept. Only a checkpoint is sure to outlast a crash.
pub table Storage | keyword: Str {
  memory          | "let"
  checkpoint      | "save"
  cache           | "cache"
}

pub data Call {
  partner: Text,
  operation: Text,
  arguments: List<Expression>,
  key: List<Expression>,  // This is empty if the call has no key.
  place: Place,
  on_timeout: FailureBlock? = none,
  on_refusal: FailureBlock? = none,
}

pub table Failure | source: Source | phrase: Str {
  timeout         | :timeout       | "times out"
  refusal         | :refusal       | "is refused"
}

// Its place is that of its `on`.
pub data FailureBlock { body: List<Statement>, place: Place }

pub data Loop { position: Name?, item: Subject, list: Expression, body: List<Statement> }

pub data Expression { form: Form, text: Text, place: Place }

// Nothing is ever evaluated, so the tree keeps no operator but `+`, which may join texts.
pub type Form =
  | label(Text)   // a quoted text, without its quotes
  | number(Text)  // a whole number, as it's spelled in a key
  | name(Text)
  | fields(of: Expression, names: List<Text>)
  | outside(Source, arguments: List<Expression>)
  | sum(operands: List<Expression>)
  | computed(operands: List<Expression>)

// Where a value can come from, other than the request. Each may differ on a retry.
pub type Source = clock | random | uuid | lookup | answer | timeout | refusal
