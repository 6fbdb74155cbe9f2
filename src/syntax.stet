// Parses a workflow file, by recursive descent. README.md describes the language.
import ./source { Mistake, Place }
import ./tokens { Token }
import ./tree {
  Action, Call, Expression, Failure, FailureBlock, Form, Handler, Loop, Name, Source, Statement,
  Storage, Subject,
}

const reserved: List<Text> = [
  "handler", "let", "save", "cache", "call", "if", "then", "else", "for", "in", "return",
  "and", "or", "not", "true", "false",
]

// How tightly operators bind only matters for finding the operands of a `+`. A `-` is among the
// loosest, since whatever is added to a difference isn't joined to a text.
table Level | tighter: Level? {
  loose     | :sum
  sum       | :product
  product   | none
}

table level_of(operator: Str) -> Level? {
  "or" or "and" or "==" or "!=" or "<=" or ">=" or "<" or ">" or "-" => :loose
  "+"               => :sum
  "*" or "/" or "%" => :product
  else              => none
}

// An unknown function is refused, since it might read the clock.
table Function | source: Source? | takes: Arity {
  now          | :clock          | :nothing
  random       | :random         | :nothing
  uuid         | :uuid           | :nothing
  lookup       | :lookup         | :something
  size         | none            | :something
  min          | none            | :something
  max          | none            | :something
  hash         | none            | :something
}

type Arity = nothing | something

type Parser { tokens: List<Token>, at: Size = 0 }

pub fn parse(text: Str) -> List<Handler> {
  var parser = Parser { tokens: tokens.split(text) }, handlers = List<Handler>()
  keepers = Frozen.of(parser.keepers())
  loop {
    handler = parser.handler(keepers) catch TooDeep(_) {
      fail Mistake { place: parser.place(), message: "this is nested too deeply" }
    }

    handlers.push(handler)
    if parser.tokens[parser.at].kind == :end { return handlers }
  }
}

// Reads each `partner NAME keeps refusals`, and returns the names.
fn Parser.keepers(edit self) -> List<Text> {
  var partners = List<Text>()
  while @eat("partner") {
    partners.push(@word("a partner's name"))
    @skip("keeps")
    @skip("refusals")
  }

  partners
}

fn Parser.handler(edit self, keepers: Frozen<List<Text>>) -> Handler {
  if @is_at("partner") {
    fail Mistake { place: @place(), message: "a declaration must come before the first handler" }
  }

  @skip("handler")
  name = @name()
  @skip("(")
  request = Subject { name: @name(), unique_field: @unique_field() }
  @skip(")")
  Handler { name, request, body: @block(), keepers }
}

fn Parser.unique_field(edit self) -> Text? {
  if @eat("unique") { @word("a field's name") } else { none }
}

fn Parser.block(edit self) -> List<Statement> {
  @skip(`{`)
  var statements = List<Statement>()
  while not @eat(`}`) { statements.push(@statement()) }
  statements
}

fn Parser.statement(edit self) -> Statement {
  max_depth 1000  // This keeps every walk of the tree within the stack.

  place = @place()
  Statement { action: @action(), place }
}

fn Parser.action(edit self) -> Action {
  for storage in Storage.all {
    if @eat(storage.keyword) { return @definition(storage) }
  }

  if @is_at("call") { return :call(@call(), none) }
  if @eat("if") { return @branch() }
  if @eat("for") { return :repeat(@repeat()) }
  if @eat("return") {
    return :stop(if @is_at(`}`) { none } else { @expression() })
  }

  fail @expected("a statement or `\}`")
}

fn Parser.definition(edit self, storage: Storage) -> Action {
  name = @name()
  if storage != :memory and not @is_at("=") { return :store(storage, name) }
  @skip("=")
  if @is_at("call") { return :call(@call(), (storage, name)) }
  :define(storage, name, @expression())
}

fn Parser.call(edit self) -> Call {
  place = @place()
  @skip("call")
  partner = @word("a partner's name")
  @skip(".")
  operation = @word("an operation's name")
  var call = Call { partner, operation, arguments: @list(), key: @key(), place }
  while @is_at("on") { @failure_block(edit call) }
  call
}

fn Parser.key(edit self) -> List<Expression> {
  if not @eat("key") { return [] }
  key_place = @place()
  key = @list()
  if key.is_empty() {
    fail Mistake { place: key_place, message: "a key needs at least one part" }
  }

  key
}

// No statement starts with `on`, so the word needn't be reserved.
fn Parser.failure_block(edit self, edit call: Call) {
  place = @place()
  @skip("on")
  failure = Failure.from_name(@tokens[@at].text) else fail @expected("`refusal` or `timeout`")
  @at += 1
  edit block = if failure == :timeout { call.on_timeout } else { call.on_refusal }
  if block is not none {
    fail Mistake { place, message: "this call already has an `on {failure.name}` block" }
  }

  block = FailureBlock { body: @block(), place }
}

fn Parser.branch(edit self) -> Action {
  condition = @expression()
  if_true = @block()
  if not @eat("else") { return :branch(condition, if_true, []) }
  if @is_at("if") { return :branch(condition, if_true, [@statement()]) }
  :branch(condition, if_true, @block())
}

fn Parser.repeat(edit self) -> Loop {
  var name = @name(), position: Name? = none
  if @eat(",") {
    position = name
    name = @name()
  }

  @skip("in")
  list = @expression()
  item = Subject { name, unique_field: @unique_field() }
  Loop { position, item, list, body: @block() }
}

// Reads expressions between parentheses.
fn Parser.list(edit self) -> List<Expression> {
  @skip("(")
  var items = List<Expression>()
  while not @eat(")") {
    items.push(@expression())
    if not @eat(",") and not @is_at(")") { fail @expected("`,` or `)`") }
  }

  items
}

fn Parser.expression(edit self) -> Expression {
  max_depth 1000

  @chain(:loose)
}

// Reads operands with the operators of one level between them.
fn Parser.chain(edit self, level: Level) -> Expression {
  start = @at
  first = @link(level)
  if not @is_at_operator(level) { return first }

  var operands: List<Expression> = [first]
  while @is_at_operator(level) {
    @at += 1
    operands.push(@link(level))
  }

  @since(start, if level == :sum { :sum(operands) } else { :computed(operands) })
}

fn Parser.link(edit self, level: Level) -> Expression {
  if level.tighter is some(tighter) { @chain(tighter) } else { @operand() }
}

fn Parser.operand(edit self) -> Expression {
  start = @at
  while @eat("not") or @eat("-") {}
  if @at == start { return @path() }
  inner = @path()
  @since(start, :computed([inner]))
}

fn Parser.path(edit self) -> Expression {
  start = @at
  base = @primary()
  var names = List<Text>()
  while @eat(".") { names.push(@word("a field's name")) }
  if names.is_empty() { base } else { @since(start, :fields(base, names)) }
}

fn Parser.primary(edit self) -> Expression {
  start = @at
  if @eat("(") {
    inner = @expression()
    @skip(")")
    return inner
  }

  // The value after `else` runs as far as it can, so no operator or field can follow this.
  if @eat("if") {
    condition = @expression()
    @skip("then")
    if_true = @expression()
    @skip("else")
    if_false = @expression()
    return @since(start, :computed([condition, if_true, if_false]))
  }

  if literal(@tokens[start]) is some(form) {
    @at += 1
    return @since(start, form)
  }

  if not @is_at_name() { fail @expected("a value") }
  name = @name()
  form = if @is_at("(") { @function(name) } else { Form.name(name.text) }
  @since(start, form)
}

// Decimals and truth values aren't labels, since nothing says how they're spelled in a key.
fn literal(token: Token) -> Form? {
  if token.kind == :quoted {
    return :label(token.text.trim_prefix("\"").trim_suffix("\""))
  }

  if token.kind == :number and not token.text.has('.') { return :number(token.text) }
  if token.kind == :number or token.text is "true" | "false" { return :computed([]) }
  none
}

fn Parser.function(edit self, name: Name) -> Form {
  function = Function.from_name(name.text) else {
    known = Function.all.map(known => known.name).join(", ")
    message = "there's no function `{name.text}`; the functions are {known}"
    fail Mistake { place: name.place, message }
  }

  arguments = @list()
  if arguments.is_empty() != (function.takes == :nothing) {
    needs = if arguments.is_empty() { "at least one argument" } else { "no arguments" }
    fail Mistake { place: name.place, message: "`{name.text}` takes {needs}" }
  }

  if function.source is some(outside) { :outside(outside, arguments) } else { :computed(arguments) }
}

// Makes an expression of the tokens that were read from `start` on, with its text on one line.
fn Parser.since(self, start: Size, take form: Form) -> Expression {
  var text = ""
  for token in @tokens[start..@at] {
    if token.follows_gap and not text.is_empty() { text.add(" ") }
    text.add(token.text)
  }

  Expression { form, text, place: @tokens[start].place }
}

fn Parser.name(edit self) -> Name {
  if not @is_at_name() { fail @expected("a name") }
  place = @place()
  Name { text: @word("a name"), place }
}

// Reads any word, even a reserved one. But one of those that starts a line keeps its meaning, or a
// half-written line could hide the `return` below it.
fn Parser.word(edit self, what: Str) -> Text {
  if @tokens[@at].kind != :word or (@is_at_reserved() and @is_at_line_start()) {
    fail @expected(what)
  }

  @at += 1
  @tokens[@at - 1].text
}

fn Parser.place(self) -> Place { @tokens[@at].place }
fn Parser.is_at(self, text: Str) -> Bool { @tokens[@at].text == text }
fn Parser.is_at_operator(self, level: Level) -> Bool { level_of(@tokens[@at].text) == level }
fn Parser.is_at_reserved(self) -> Bool { reserved.any(word => @is_at(word)) }
fn Parser.is_at_name(self) -> Bool { @tokens[@at].kind == :word and not @is_at_reserved() }

fn Parser.is_at_line_start(self) -> Bool { @at == 0 or @tokens[@at - 1].place.line < @place().line }

fn Parser.eat(edit self, text: Str) -> Bool {
  if not @is_at(text) { return false }
  @at += 1
  true
}

fn Parser.skip(edit self, text: Str) {
  if not @eat(text) { fail @expected("`{text}`") }
}

fn Parser.expected(self, what: Str) -> Mistake {
  token = @tokens[@at]
  found = if token.kind == :end { "the end of the file" } else { "`{token.text}`" }
  Mistake { place: token.place, message: "expected {what}, but found {found}" }
}
