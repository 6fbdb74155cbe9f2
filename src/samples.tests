// Makes random files of handlers, both as source text and as a tree that model.tests can run. Most
// are nearly right, since a handler with a single mistake is the one that could slip through.
import random

pub type Term =
  | number(Int)
  | text(Text)
  | name(Text)
  | field(Text, Text)
  | draw(function: Text)
  | sum(Term, Term)
  | choice(condition: Term, Term, Term)

pub data Statement { line: Int, action: Action }

pub type Action =
  | define(keyword: Text, name: Text, Term)
  // A keyword names the answer.
  | call(arguments: List<Term>, key: List<Term>, keyword: Text?, List<FailureBlock>)
  | branch(Term, List<Statement>, List<Statement>)
  | repeat(Term, unique_field: Text?, List<Statement>)
  | stop

pub type Failure = timeout | refusal

// Its `on` has a line to itself.
pub data FailureBlock { line: Int, failure: Failure, body: List<Statement> }

// What's made on line 7 is named h7, op7, v7 (a value or an answer), x7 (an item) or n7 (its
// position). The request is r, and the partner is p.
pub data Handler { line: Int, unique_field: Text?, body: List<Statement>, keeps_refusals: Bool }

pub data Sample { text: Text, handlers: List<Handler> }

type Writer {
  rng: random.Rng,
  lines: List<Text> = [],
  handles_failures: Bool = false,
  joins_keys: Bool = false,
}

// What a statement can see.
type View {
  names: List<Text>,
  identities: List<Term>,  // what would tell the requests apart, and then each loop's items
  uuids: List<Text> = [],  // the names that hold a uuid
  depth: Int = 0,
}

pub fn make(seed: Int) -> Sample {
  var writer = Writer { rng: random.new(seed) }, handlers = List<Handler>()
  writer.handles_failures = writer.rng.chance(0.5)  // The blocks make a safe handler rarer.
  writer.joins_keys = seed % 5 == 0
  keeps_refusals = writer.rng.chance(0.8)
  if writer.rng.chance(0.5) { writer.lines.push("partner other keeps refusals") }
  if keeps_refusals { writer.lines.push("partner p keeps refusals") }
  for _ in 0..writer.pick([1, 1, 2, 3]) { handlers.push(writer.handler(keeps_refusals)) }
  Sample { text: writer.lines.join("\n"), handlers }
}

// A handler with two calls in a loop, whose keys are short texts that are joined at random.
pub fn make_joined(seed: Int) -> Sample {
  var writer = Writer { rng: random.new(seed) }, calls = List<Statement>()
  writer.lines = [`handler h1(r unique id) {`, "save v2 = uuid()", `for n3, x3 in r unique id {`]
  for line in 4..=5 {
    key: List<Term> = [writer.random_join()]
    writer.lines.push("call p.op{line}() key {listed(key)}")
    calls.push(Statement { line, action: :call([], key, none, []) })
  }

  body: List<Statement> = [
    Statement { line: 2, action: :define("save", "v2", :draw("uuid()")) },
    Statement { line: 3, action: :repeat(:name("r"), "id", calls) },
  ]

  handler = Handler { line: 1, unique_field: "id", body, keeps_refusals: false }
  Sample { text: writer.lines.join("\n") + "\n\}\}", handlers: [handler] }
}

// It has something to identify the request and the item, so only the joining can be wrong.
fn Writer.random_join(edit self) -> Term {
  texts: List<Term> = [:text(""), :text("1"), :text(":"), :text(":1"), :text("1:"), :text("a")]
  var pieces: List<Term> = [
    @pick([Term.field("r", "id"), :field("r", "id"), :name("v2")]),
    @pick([Term.field("x3", "id"), :name("n3")]),
  ]

  if @rng.chance(0.2) { pieces.push(:field(@pick(["r", "x3"]), "kind")) }
  for _ in 0..@rng.below(4) { pieces.push(@pick(texts)) }
  @rng.shuffle(edit pieces)
  var sum = @pick(texts)
  for piece in pieces { sum = :sum(sum, piece) }
  sum
}

fn Writer.pick<T: Copy>(edit self, choices: [T]) -> T { choices[@rng.below(choices.size)] }

fn Writer.handler(edit self, keeps_refusals: Bool) -> Handler {
  line = @lines.size + 1
  unique_field = @unique_field()
  @lines.push("handler h{line}(r{promise(unique_field)}) \{")
  body = @block(View { names: ["r"], identities: [:field("r", "id")] })
  @lines.push(`}`)
  Handler { line, unique_field, body, keeps_refusals }
}

// Keys mostly use `id`, whether or not that's the field that's promised to be unique.
fn Writer.unique_field(edit self) -> Text? {
  match @rng.below(12) {
    0 => none
    1 => "kind"
    else => "id"
  }
}

fn promise(unique_field: Text?) -> Text { unique_field.map(field => " unique {field}") else "" }

fn Writer.block(edit self, take outer: View) -> List<Statement> {
  var view = outer, body = List<Statement>()
  count = if view.depth == 0 { @rng.between(2, 6) } else { @rng.between(0, 3) }
  for _ in 0..count {
    line = @lines.size + 1
    body.push(Statement { line, action: @action(line, edit view) })
    if always_returns(body) { return body }
  }

  if view.depth > 0 and @rng.chance(0.25) { body.push(@stop()) }
  body
}

fn Writer.stop(edit self) -> Statement {
  @lines.push("return")
  Statement { line: @lines.size, action: :stop }
}

fn always_returns(body: [Statement]) -> Bool {
  last = body.last() else return false
  last.action is :stop
    or (last.action is :branch(_, yes, no) and always_returns(yes) and always_returns(no))
}

fn Writer.action(edit self, line: Int, edit view: View) -> Action {
  keyword: Text = @pick(["let", "let", "save", "save", "cache"])
  match @rng.below(if view.depth < 3 { 11 } else { 7 }) {
    0..=2 => {
      term = if @rng.chance(0.35) { Term.draw("uuid()") } else { @term(view) }
      @lines.push("{keyword} v{line} = {spelled(term)}")
      view.names.push("v{line}")
      if term == :draw("uuid()") or (term is :name(name) and view.uuids.has(name)) {
        view.uuids.push("v{line}")
      }

      :define(keyword, "v{line}", term)
    }
    3 => {
      name = @pick(view.names)
      keeper = if keyword == "cache" { "cache" } else { "save" }
      @lines.push("{keeper} {name}")
      :define(keeper, name, :name(name))
    }
    4..=6 => @call(line, if @rng.chance(0.4) { keyword } else { none }, edit view)
    7..=8 => {
      term = @term(view)
      inner = View { ..view, depth: view.depth + 1 }
      @lines.push("if {spelled(term)} > {line} \{")
      yes = @block(inner)
      @lines.push(`} else {`)
      no = @block(inner)
      @lines.push(`}`)
      :branch(term, yes, no)
    }
    else => @repeat(line, view)
  }
}

fn Writer.call(edit self, line: Int, keyword: Text?, edit view: View) -> Action {
  arguments = @arguments(view)
  key = @key(line, view)
  naming = keyword.map(word => "{word} v{line} = ") else ""
  clause = if key.is_empty() { "" } else { " key {listed(key)}" }
  @lines.push("{naming}call p.op{line}{listed(arguments)}{clause}")
  blocks = @failure_blocks(view, must_return: keyword is not none)
  if keyword is not none { view.names.push("v{line}") }
  :call(arguments, key, keyword, blocks)
}

fn Writer.failure_blocks(edit self, view: View, must_return: Bool) -> List<FailureBlock> {
  if not @handles_failures or view.depth >= 3 { return [] }
  failures: List<Failure> = match @rng.below(14) {
    0..=3 => [:refusal]
    4 => [:timeout]
    5 => [:refusal, :timeout]
    6 => [:timeout, :refusal]
    else => []
  }

  var blocks = List<FailureBlock>()
  for failure in failures {
    @lines.push("on {failure.name} \{")
    line = @lines.size
    inner = View { ..view, depth: view.depth + 1 }
    var body = if @rng.chance(0.5) { @fallback(inner) } else { @block(inner) }
    if must_return and not always_returns(body) { body.push(@stop()) }
    @lines.push(`}`)
    blocks.push(FailureBlock { line, failure, body })
  }

  blocks
}

// The usual failure block is one call.
fn Writer.fallback(edit self, take view: View) -> List<Statement> {
  var inner = view
  line = @lines.size + 1
  [Statement { line, action: @call(line, none, edit inner) }]
}

// Any argument can be any value, but most come from the request.
fn Writer.arguments(edit self, view: View) -> List<Term> {
  var arguments = List<Term>()
  for _ in 0..@rng.below(6) {
    arguments.push(if @rng.chance(0.15) { @term(view) } else { Term.field("r", "amount") })
  }

  arguments
}

fn Writer.repeat(edit self, line: Int, view: View) -> Action {
  term = @term(view)
  unique_field = @unique_field()
  var inner = View { ..view, depth: view.depth + 1 }, names = "x{line}"
  var identity = Term.field("x{line}", "id")
  inner.names.push("x{line}")
  if @rng.chance(0.7) {
    names = "n{line}, x{line}"
    inner.names.push("n{line}")
    if @rng.chance(0.6) { identity = :name("n{line}") }
  }

  inner.identities.push(identity)
  @lines.push("for {names} in hash({spelled(term)}, {line}).items{promise(unique_field)} \{")
  body = @block(inner)
  @lines.push(`}`)
  :repeat(term, unique_field, body)
}

fn Writer.term(edit self, view: View) -> Term {
  match @rng.below(14) {
    0 => @label(@rng.below(3))
    1 => :draw("uuid()")
    2 => :draw(@pick(["now()", "random()", "uuid()", "lookup(1)"]))
    3..=4 => :field(@pick(view.names), @pick(["id", "kind"]))
    5 => :sum(@term(view), @term(view))
    6 => :choice(@term(view), @term(view), @term(view))
    else => :name(@pick(view.names))
  }
}

// In a key, 1 and "1" are the same.
fn Writer.label(edit self, n: Int) -> Term {
  @pick([Term.number(n), :number(n), :text("{n}"), :text("pay-{n}")])
}

fn Writer.key(edit self, line: Int, view: View) -> List<Term> {
  match @rng.below(24) {
    0 => return []
    1 => return [:name(view.names[view.names.size - 1])]
    2 => return [:name(@pick(view.names))]
    3..=4 if not view.uuids.is_empty() => return [:name(@pick(view.uuids))]
    else => {}
  }

  var key: List<Term> = [@label(if @rng.chance(0.75) { line } else { @rng.below(2) })]
  key += view.identities
  at = @rng.below(key.size)
  match @rng.below(12) {
    0..=1 => key[at] = @term(view)
    2 => key[at] = :choice(@term(view), key[at], @label(@rng.below(3)))
    3..=6 if not view.uuids.is_empty() => key[at] = :name(@pick(view.uuids))
    7 if at > 0 => key[at] = @pick(view.identities)
    else => {}
  }

  if @rng.chance(0.3) { key.push(@term(view)) }
  if not @joins_keys { return key }
  count = if @rng.chance(0.6) { key.size } else { @rng.between(1, key.size) }
  [@joined(key[..count])] + key[count..]
}

// Adds the parts up, mostly from a quoted text and with a separator between them.
fn Writer.joined(edit self, parts: [Term]) -> Term {
  var sum = copy parts[0]
  if sum is :number(n) and @rng.chance(0.9) { sum = :text(@pick(["{n}", "{n}:", "{n}:"])) }
  for part in parts[1..] {
    if @rng.chance(0.7) { sum = :sum(sum, :text(@pick([":", ":", "1", "1:"]))) }
    sum = :sum(sum, part)
  }

  if @rng.chance(0.2) { :sum(sum, @label(@rng.below(3))) } else { sum }
}

fn listed(terms: [Term]) -> Text { "({terms.map(spelled).join(", ")})" }

fn spelled(term: Term) -> Text {
  match term {
    :number(n) => "{n}"
    :text(text) => "\"{text}\""
    :name(name) => name
    :field(name, field) => "{name}.{field}"
    :draw(function) => function
    :sum(_, _) => "({spelled_sum(term)})"
    :choice(condition, a, b) => "(if {spelled(condition)} then {spelled(a)} else {spelled(b)})"
  }
}

fn spelled_sum(term: Term) -> Text {
  if term is :sum(a, b) { "{spelled_sum(a)} + {spelled(b)}" } else { spelled(term) }
}

// Returns the statements, and all those inside them.
pub fn flattened(body: [Statement]) -> List<Statement> {
  body.flat_map(statement => {
    inner: List<Statement> = match statement.action {
      :call(_, _, _, blocks) => blocks.flat_map(block => flattened(block.body))
      :branch(_, yes, no) => flattened(yes) + flattened(no)
      :repeat(_, _, each_item) => flattened(each_item)
      :define(_, _, _) | :stop => []
    }

    inner + [statement]
  })
}

pub fn failure_blocks_in(body: [Statement]) -> List<FailureBlock> {
  var found = List<FailureBlock>()
  for statement in flattened(body) {
    if statement.action is :call(_, _, _, blocks) { found.extend(blocks) }
  }

  found
}
