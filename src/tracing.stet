// Builds a Flow from source text, by following each name to the value that it stands for.
//
// A name is never assigned again, and ends with its block. So no value depends on which branch
// was taken, and a value's inputs are all that it depends on.
import ./control { Block, Step }
import ./flow {
  Call, CallId, Decision, DecisionId, DecisionKind, Entry, Flow, Handler, HandlerId, Scope, Value,
}
import ./keys { Origin, Role }
import ./names { Names }
import ./source { Mistake, Place }
import ./stability { Recipe, ValueId }
import ./syntax
import ./tree { Expression, Name, Statement, Storage, Subject }

type Tracer { flow: Flow, handler: HandlerId = 0, scopes: List<Scope> = [], names: Names = Names() }

// Returns the flow with a file's handlers added.
pub fn add_file(take before: Flow, file: Str, text: Str) -> Flow {
  var tracer = Tracer { flow: before }
  for handler in syntax.parse(text) { tracer.trace_handler(file, handler) }
  tracer.flow
}

fn Tracer.trace_handler(edit self, file: Str, handler: tree.Handler) {
  Name { text: name, place } = handler.name
  if @flow.handlers.first_where(other => other.name == name) is some(other) {
    message = "there's already a handler `{name}`, at {other.file}:{other.place.line}"
    fail Mistake { place, message }
  }

  @handler = @flow.handlers.size
  @flow.handlers.push(Handler { name, file, place })
  @scopes = [scope_for(handler.request, none)]
  request = @define(handler.request.name, :request, :subject(0), none)
  @list(:request(request))
  body = @trace_block(handler.body)
  for (decision, guard) in control.guards(body) { @flow.decisions[decision].guard = guard }
  @names.forget(0)
}

fn scope_for(subject: Subject, position: Name?) -> Scope {
  Subject { name, unique_field } = subject
  Scope { subject: name.text, place: name.place, unique_field, position: position?.text }
}

fn Tracer.trace_block(edit self, statements: [Statement]) -> Block {
  outer_names = @names.count()
  var block = Block()
  for statement in statements {
    if not block.may_finish {
      fail Mistake { place: statement.place, message: "this can never run, because of a `return`" }
    }

    if @trace_statement(statement) is some(step) { block.push(step) }
  }

  @names.forget(outer_names)
  block
}

// Returns none for a statement that neither calls nor steers.
fn Tracer.trace_statement(edit self, statement: Statement) -> Step? {
  match statement.action {
    :define(storage, name, expression) => {
      input = @trace_value(expression)
      @define_stored(storage, name, input)
      none
    }
    :store(storage, name) => {
      input = @find(name.text, name.place)
      stored = @bind(name, recipe_for(storage, input), @role(input), storage)
      @list(:value(stored))
      none
    }
    :call(call, answer) => {
      id = @trace_call(call)
      if answer is some((storage, name)) {
        input = @add(:outside(:answer), Value { text: @flow.calls[id].name(), place: call.place })
        @define_stored(storage, name, input)
      }

      :call(id)
    }
    :branch(condition, if_true, if_false) => {
      decision = @trace_decision(:condition, condition, statement.place)
      :branch(decision, @trace_block(if_true), @trace_block(if_false))
    }
    :repeat(each_item) => @trace_loop(each_item, statement.place)
    :stop(reply) => {
      if reply is some(expression) { _ = @trace_value(expression) }
      :stop
    }
  }
}

fn Tracer.trace_call(edit self, call: tree.Call) -> CallId {
  arguments = @trace_values(call.arguments)
  key = @trace_values(call.key)
  tree.Call { partner, operation, place, .. } = call
  roles = key.map(part => @role(part))
  id = @flow.calls.size
  @flow.calls.push(Call {
    handler: @handler,
    partner,
    operation,
    place,
    arguments,
    key,
    roles,
    scopes: @scopes,
  })

  @list(:key(id))
  id
}

fn Tracer.trace_decision(
  edit self,
  kind: DecisionKind,
  on: Expression,
  place: Place,
) -> DecisionId {
  value = @trace_value(on)
  id = @flow.decisions.size
  @flow.decisions.push(Decision { handler: @handler, kind, value, place })
  @list(:decision(id))
  id
}

fn Tracer.trace_loop(edit self, each_item: tree.Loop, place: Place) -> Step {
  decision = @trace_decision(:list, each_item.list, place)
  list = @flow.decisions[decision].value
  outer_names = @names.count()
  depth = @scopes.size
  @scopes.push(scope_for(each_item.item, each_item.position))
  if each_item.position is some(name) {
    // Every attempt counts 0, 1, 2. If an item can move, that's reported of the list.
    position = @define(name, :derived([]), :identity(depth), none)
    @list(:value(position))
  }

  item = @define(each_item.item.name, :derived([list]), :subject(depth), none)
  @list(:value(item))
  body = @trace_block(each_item.body)
  @names.forget(outer_names)
  @scopes.truncate(depth)
  :repeat(decision, body)
}

fn Tracer.trace_value(edit self, expression: Expression) -> ValueId {
  var role = Role.unknown
  recipe: Recipe = match expression.form {
    :name(name) => return @find(name, expression.place)
    :label(text) => {
      role = :label(text)
      :derived([])
    }
    :fields(base, names) => {
      input = @trace_value(base)
      role = @role_of_fields(input, names)
      :derived([input])
    }
    :computed(operands) => :derived(@trace_values(operands))
    :outside(source, arguments) => {
      _ = @trace_values(arguments)
      origin = Origin { handler: @handler, place: expression.place }
      if source == :uuid { role = :fresh(origin, @scopes.size - 1) }
      :outside(source)
    }
  }

  @add(recipe, Value { text: expression.text, place: expression.place, role })
}

fn Tracer.role(self, id: ValueId) -> Role { @flow.values[id].role }

fn Tracer.role_of_fields(self, base: ValueId, names: [Text]) -> Role {
  :subject(depth) = @role(base) else return :unknown
  if names is [name] and @scopes[depth].unique_field == name { :identity(depth) } else { :unknown }
}

fn Tracer.trace_values(edit self, expressions: [Expression]) -> List<ValueId> {
  var ids = List<ValueId>()
  for expression in expressions { ids.push(@trace_value(expression)) }
  ids
}

fn recipe_for(storage: Storage, input: ValueId) -> Recipe {
  match storage {
    :checkpoint => :saved(input)
    :memory | :cache => :derived([input])
  }
}

fn Tracer.define_stored(edit self, storage: Storage, name: Name, input: ValueId) {
  id = @define(name, recipe_for(storage, input), @role(input), storage)
  @list(:value(id))
}

fn Tracer.define(edit self, name: Name, recipe: Recipe, role: Role, storage: Storage?) -> ValueId {
  if @names.get(name.text) is some(other) {
    message = "`{name.text}` already has a value, from line {@flow.values[other].place.line}"
    fail Mistake { place: name.place, message }
  }

  @bind(name, recipe, role, storage)
}

fn Tracer.bind(edit self, name: Name, recipe: Recipe, role: Role, storage: Storage?) -> ValueId {
  id = @add(recipe, Value { text: name.text, place: name.place, role, is_named: true, storage })
  if recipe is :saved(input) { @flow.values[input].saved_at = name.place }
  @names.bind(name.text, id)
  id
}

fn Tracer.find(self, name: Text, place: Place) -> ValueId {
  @names.get(name) else fail Mistake { place, message: "nothing is named `{name}` here" }
}

fn Tracer.add(edit self, recipe: Recipe, take value: Value) -> ValueId {
  @flow.values.push(value)
  @flow.graph.add(recipe)  // allow(slow-guard): it only loops over this value's own inputs
}

fn Tracer.list(edit self, entry: Entry) { @flow.handlers[@handler].entries.push(entry) }
