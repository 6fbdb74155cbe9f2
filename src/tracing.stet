// Builds a Flow from source text, by following each name to the value that it stands for.
//
// A name is never assigned again, and ends with its block. So no value depends on which branch
// was taken, and a value's inputs are all that it depends on.
import ./control { Block, Step }
import ./flow {
  Call, CallId, Decision, DecisionId, DecisionKind, Entry, Flow, Guard, Handler, HandlerId, Scope,
  Value,
}
import ./fidelity {
  describes, has_calls, is_faithful, keeps_decisions, keeps_values, marks, outlines, outlines_one,
}
import ./joins { Piece }
import ./keys { Origin, Part, Role }
import ./meaning {
  Act, Binding, Context, Effect, Term, act_of, acts_of, acts_on_failure, acts_on_refusal, effect_of,
  effects_in, effects_of, term_named, term_of, term_of_failure,
}
import ./names { Bound, Names, latest }
import ./plain
import ./source { Mistake, Place }
import ./stability { Graph, Recipe, ValueId }
import ./syntax
import ./tree { Expression, Failure, FailureBlock, Name, Statement, Storage, Subject }

type Tracer {
  flow: Flow,
  handler: HandlerId = 0,
  keepers: Frozen<List<Text>> = Frozen.of([]),
  scopes: List<Scope> = [],
  names: Names = Names(),
  unanswered: Set<Text> = Set(),  // the answers of the calls whose failure blocks we're in
  bindings: ProofOnly<List<Binding>> = proof_only([]),  // what each of those names means
  effects: ProofOnly<List<Effect>>,  // what each call so far means
}
  claim has_calls(@flow, @effects)
  claim every decision in @flow.decisions { decision.value < @flow.graph.causes.size }
  claim @flow.values.size == @flow.graph.causes.size
  claim @bindings.size == @names.bound.size
  claim every at, binding in @bindings {
    binding.name == @names.bound[at].name
      and describes(@flow, @names.bound[at].value, binding.term)
      and is_in_scope(binding.term, @scopes)
  }

spec fn Tracer.context(self) -> Context {
  Context {
    handler: @handler,
    keepers: @keepers.value,
    depth: @scopes.size - 1,
    bindings: @bindings,
  }
}

spec fn Tracer.holds(self, id: ValueId, term: Term) -> Bool {
  describes(@flow, id, term) and is_in_scope(term, @scopes)
}

// A request or an item is only seen inside its own scope.
spec fn is_in_scope(term: Term, scopes: [Scope]) -> Bool {
  subject = plain.as_subject(term) else return true
  0 <= subject.depth < scopes.size and scopes[subject.depth].unique_field == subject.unique_field
}

spec fn Tracer.is_between_handlers(self) -> Bool {
  is_faithful(@flow) and @bindings.is_empty() and @effects == meaning.all_effects(@flow.sources)
}

spec fn Tracer.follows(self, before: Tracer) -> Bool {
  keeps_values(before.flow, @flow)
    and keeps_decisions(before.flow, @flow, @handler)
    and @flow.sources == before.flow.sources
    and @flow.handlers.size == before.flow.handlers.size
    and (every id, handler in @flow.handlers { handler.name == before.flow.handlers[id].name })
    and @handler == before.handler
    and @keepers == before.keepers
    and @scopes == before.scopes
}

spec fn Tracer.adds_values_to(self, before: Tracer) -> Bool {
  @follows(before) and @bindings == before.bindings and @effects == before.effects
}

spec fn Tracer.has_traced(self, before: Tracer, block: Block, acts: [Act]) -> Bool {
  @follows(before)
    and @bindings == before.bindings
    and @effects == before.effects + effects_in(acts)
    and outlines(@flow, @handler, block, acts)
}

spec fn Tracer.decides(self, id: DecisionId, term: Term) -> Bool {
  id < @flow.decisions.size
    and @flow.decisions[id].handler == @handler
    and describes(@flow, @flow.decisions[id].value, term)
}

proof fn finds_its_binding(bound: [Bound], bindings: [Binding], name: Text) {
  require bound.size == bindings.size
  require every at, binding in bindings { binding.name == bound[at].name }
  claim if latest(bound, name) is some(id) {
    any at, binding in bindings {
      bound[at].value == id and binding.term == term_named(bindings, name)
    }
  }
}

// Returns the flow with a file's handlers added.
pub fn add_file(take before: Flow, file: Str, text: Str) -> Flow {
  proved require is_faithful(before)
  claim if succeeds {
    is_faithful(result) and result.sources == before.sources + syntax.parse(text)
  }

  var tracer = Tracer { flow: before, effects: proof_only(meaning.all_effects(before.sources)) }
  for handler in syntax.parse(text) { tracer.trace_handler(file, handler) }
  tracer.flow
}

fn Tracer.trace_handler(edit self, file: Str, handler: tree.Handler) {
  proved require @is_between_handlers()
  claim if succeeds {
    @is_between_handlers() and @flow.sources == old @flow.sources + [handler]
  }

  Name { text: name, place } = handler.name
  if @flow.handlers.first_where(other => other.name == name) is some(other) {
    message = "there's already a handler `{name}`, at {other.file}:{other.place.line}"
    fail Mistake { place, message }
  }

  @handler = @flow.handlers.size
  @keepers = handler.keepers
  @flow.handlers.push(Handler { name, file, place })
  @flow.sources = proof_only(@flow.sources + [handler])
  @scopes = [scope_for(handler.request, none)]
  request = @add(:request, named(handler.request.name, :subject(0)))
  @define(handler.request.name, request, proof_only(:request(handler.request.unique_field)))
  @list(:request(request))
  body = @trace_block(handler.body)
  @forget_names(0)
  spec unmarked = @flow
  mark_guards(edit @flow.decisions, control.guards(body))
  proof fidelity.stays_faithful(old @flow, unmarked, @flow, handler, body)
}

fn mark_guards(edit decisions: List<Decision>, found: [(DecisionId, Guard)]) {
  claim marks(old decisions, decisions, control.decisions_in(found))

  for (decision, guard) in found { decisions[decision].guard = guard }
}

fn scope_for(subject: Subject, position: Name?) -> Scope {
  Subject { name, unique_field } = subject
  Scope { subject: name.text, place: name.place, unique_field, position: position?.text }
}

fn Tracer.trace_block(edit self, statements: [Statement]) -> Block {
  spec context = (old self).context()
  spec acts = acts_of(statements, context)
  claim if succeeds { @follows(old self) and @bindings == old @bindings }
  claim if succeeds { @effects == old @effects + effects_in(acts) }
  claim if succeeds { outlines(@flow, @handler, result, acts) }

  outer_names = @names.count()
  var block = Block()
  for at, statement in statements {
    spec done = acts_of(statements[..at], context)

    invariant @follows(old self) and @context() == context.after_all(statements[..at])
    invariant (old @bindings).is_prefix_of(@bindings)
    invariant @effects == old @effects + effects_in(done)
    invariant outlines(@flow, @handler, block, done)

    if not block.may_finish {
      fail Mistake { place: statement.place, message: "this can never run, because of a `return`" }
    }

    if @trace_statement(statement) is some(step) { block.push(step) }
  }

  @forget_names(outer_names)
  block
}

// Returns none for a statement that neither calls nor steers.
fn Tracer.trace_statement(edit self, statement: Statement) -> Step? {
  spec context = (old self).context()
  claim if succeeds {
    @follows(old self) and @context() == context.after(statement)
  }

  claim if succeeds {
    if act_of(statement, context) is some(act) {
      result is some(step)
        and outlines_one(@flow, @handler, step, act)
        and @effects == old @effects + effects_of(act)
    } else {
      result is none and @effects == old @effects
    }
  }

  match statement.action {
    :define(storage, name, expression) => {
      input = @trace_value(expression)
      @check_unused(name)
      @store(storage, name, input, proof_only(term_of(expression, @context())))
      none
    }
    :store(storage, name) => {
      input = @find(name.text, name.place)
      @store(storage, name, input, proof_only(term_named(@bindings, name.text)))
      none
    }
    :call(call, answer) => {
      id = @trace_call(call)
      (storage, name) = answer else return :call(id, @trace_failures(id, call, none))
      input = @add(:outside(:answer), Value { text: @flow.calls[id].name(), place: call.place })
      @flow.answering_calls[input] = id
      @check_unused(name)
      @store(storage, name, input, proof_only(:outside(:answer, @context().site(call.place))))
      @unanswered.add(name.text)
      on_failure = @trace_failures(id, call, name)
      _ = @unanswered.swap_remove(name.text)
      :call(id, on_failure)
    }
    :branch(condition, if_true, if_false) => {
      decision = @trace_decision(:condition, condition, statement.place)
      :branch(decision, @trace_block(if_true), @trace_block(if_false))
    }
    :repeat(each_item) => @trace_loop(each_item, statement.place)
    :stop(reply) => {
      if reply is some(expression) { _ = @trace_value(expression) }
      :stop
    }
  }
}

fn Tracer.trace_call(edit self, call: tree.Call) -> CallId {
  spec effect = effect_of(call, (old self).context())
  claim if succeeds { @follows(old self) and @bindings == old @bindings }
  claim if succeeds {
    @effects == old @effects + [effect] and result == (old @effects).size
  }

  arguments = @trace_values(call.arguments)
  key = @trace_values(call.key)
  tree.Call { partner, operation, place, .. } = call
  parts = key.map(part => Part.of(@role(part)))
  prove every at, term in effect.key { parts[at].pieces == plain.pieces_of(term) } by {
    plain.roles_have_their_pieces(term, @role(key[at]))
  }

  id = @flow.calls.size
  @flow.calls.push(Call {
    handler: @handler,
    partner,
    keeps_refusals: @keepers.value.has(partner),
    operation,
    place,
    arguments,
    key,
    parts,
    scopes: @scopes,
  })

  @effects = proof_only(@effects + [effect])
  @list(:key(id))
  id
}

// The blocks steer as `if TIMED_OUT { ... } else if REFUSED { ... }`, but they're traced in the
// order they're written, which is the order of their rows and of their calls.
fn Tracer.trace_failures(edit self, id: CallId, call: tree.Call, answer: Name?) -> Block {
  proved require id < @effects.size
  spec acts = acts_on_failure(call, (old @effects)[id], (old self).context())
  claim if succeeds { @has_traced(old self, result, acts) }

  on_timeout = call.on_timeout else return @trace_refusal(id, call, answer)
  if call.on_refusal is some(on_refusal) and on_timeout.place.is_after(on_refusal.place) {
    if_in_time = @trace_refusal(id, call, answer)
    (decision, body) = @trace_failure(id, :timeout, on_timeout, answer)
    return Block.of(:branch(decision, body, if_in_time))
  }

  (decision, body) = @trace_failure(id, :timeout, on_timeout, answer)
  Block.of(:branch(decision, body, @trace_refusal(id, call, answer)))
}

fn Tracer.trace_refusal(edit self, id: CallId, call: tree.Call, answer: Name?) -> Block {
  proved require id < @effects.size
  spec acts = acts_on_refusal(call, (old @effects)[id], (old self).context())
  claim if succeeds { @has_traced(old self, result, acts) }

  on_refusal = call.on_refusal else return Block()
  (decision, body) = @trace_failure(id, :refusal, on_refusal, answer)
  Block.of(:branch(decision, body, Block()))
}

fn Tracer.trace_failure(
  edit self,
  id: CallId,
  failure: Failure,
  block: FailureBlock,
  answer: Name?,
) -> (DecisionId, Block) {
  proved require id < @effects.size
  claim if succeeds {
    @has_traced(old self, result.1, acts_of(block.body, (old self).context()))
      and @decides(result.0, term_of_failure(failure, (old @effects)[id]))
  }

  call = @flow.calls[id]
  recipe = recipe_for_failure(@flow.graph, call, failure)
  value = @add(recipe, Value { text: call.name(), place: call.place })
  kind = DecisionKind.failure(id, failure)
  decision = @add_decision(Decision { handler: @handler, kind, value, place: block.place })
  body = @trace_block(block.body)
  if answer is some(name) and body.may_finish {
    message = "this block must be certain to return, since `{name.text}` has no value after it"
    fail Mistake { place: block.place, message }
  }

  (decision, body)
}

// A partner that keeps refusals decides once for each key. So if the key can change, so can the
// refusal, and it's traced to the partner like any other.
fn recipe_for_failure(graph: Graph, call: Call, failure: Failure) -> Recipe {
  if failure == :refusal and call.keeps_refusals and call.has_stable_key(graph) {
    :derived(call.key)
  } else {
    :outside(failure.source)
  }
}

fn Tracer.trace_decision(
  edit self,
  kind: DecisionKind,
  on: Expression,
  place: Place,
) -> DecisionId {
  claim if succeeds {
    @adds_values_to(old self) and @decides(result, term_of(on, @context()))
  }

  value = @trace_value(on)
  @add_decision(Decision { handler: @handler, kind, value, place })
}

fn Tracer.add_decision(edit self, take decision: Decision) -> DecisionId {
  proved require decision.value < @flow.graph.causes.size

  id = @flow.decisions.size
  @flow.decisions.push(decision)
  @list(:decision(id))
  id
}

fn Tracer.trace_loop(edit self, each_item: tree.Loop, place: Place) -> Step {
  require not @scopes.is_empty()  // Depth 0 is the request's.
  spec acts = acts_of(each_item.body, (old self).context().inside(each_item))
  claim if succeeds { @follows(old self) and @bindings == old @bindings }
  claim if succeeds { @effects == old @effects + effects_in(acts) }
  claim if succeeds {
    outlines_one(@flow, @handler, result, :repeat(term_of(each_item.list, @context()), acts))
  }

  decision = @trace_decision(:list, each_item.list, place)
  list = @flow.decisions[decision].value
  outer_names = @names.count()
  depth = @scopes.size
  spec term = Term.item(term_of(each_item.list, @context()), depth, each_item.item.unique_field)
  @scopes.push(scope_for(each_item.item, each_item.position))
  if each_item.position is some(name) {
    // Every attempt counts 0, 1, 2. If an item can move, that's reported of the list.
    position = @add(:derived([]), named(name, :other(:position(depth))))
    @define(name, position, proof_only(:position(depth)))
    @list(:value(position))
  }

  item = @add(:derived([list]), named(each_item.item.name, :subject(depth)))
  @define(each_item.item.name, item, proof_only(term))
  @list(:value(item))
  body = @trace_block(each_item.body)
  @forget_names(outer_names)
  @scopes.truncate(depth)
  :repeat(decision, body)
}

fn Tracer.trace_value(edit self, expression: Expression) -> ValueId {
  claim if succeeds {
    @adds_values_to(old self) and @holds(result, term_of(expression, @context()))
  }

  var role = Role.other(:anything)
  recipe: Recipe = match expression.form {
    :name(name) => return @find(name, expression.place)
    :label(text) => {
      role = :quoted(Frozen.of(text))
      :derived([])
    }
    :number(text) => {
      role = :other(:quoted(Frozen.of(text)))
      :derived([])
    }
    :fields(base, names) => {
      input = @trace_value(base)
      role = :other(@piece_of_fields(input, names))
      prove plain.has_role(term_of(expression, @context()), role)  // This saves a long search.
      :derived([input])
    }
    :sum(operands) => {
      inputs = @trace_values(operands)
      roles = inputs.map(input => @role(input))
      proof plain.operands_have_their_pieces(operands.map(one => term_of(one, @context())), roles)
      role = keys.role_of_sum(roles)
      :derived(inputs)
    }
    :computed(operands) => :derived(@trace_values(operands))
    :outside(source, arguments) => {
      _ = @trace_values(arguments)
      origin = Origin { handler: @handler, place: expression.place }
      if source == :uuid { role = :other(:uuid(origin, @scopes.size - 1)) }
      :outside(source)
    }
  }

  @add(recipe, Value { text: expression.text, place: expression.place, role })
}

fn Tracer.role(self, id: ValueId) -> Role { @flow.values[id].role }

fn Tracer.piece_of_fields(self, base: ValueId, names: [Text]) -> Piece {
  match @role(base) {
    :subject(depth) if names is [name] and @scopes[depth].unique_field == name => :unique(depth)
    :subject(0) | :other(:unique(0) | :detail) => :detail
    else => :anything
  }
}

fn Tracer.trace_values(edit self, expressions: [Expression]) -> List<ValueId> {
  claim if succeeds {
    @adds_values_to(old self)
      and result.size == expressions.size
      and every at, id in result { describes(@flow, id, term_of(expressions[at], @context())) }
  }

  var ids = List<ValueId>()
  for done, expression in expressions {
    invariant @adds_values_to(old self) and ids.size == done

    ids.push(@trace_value(expression))
  }

  ids
}

fn recipe_for(storage: Storage, input: ValueId) -> Recipe {
  match storage {
    :checkpoint => :saved(input)
    :memory | :cache => :derived([input])
  }
}

// Gives a name to a value that's kept in memory, in a checkpoint or in a cache.
fn Tracer.store(edit self, storage: Storage, name: Name, input: ValueId, term: ProofOnly<Term>) {
  proved require @holds(input, term)
  claim @follows(old self) and @context() == (old self).context().storing(storage, name, term)
  claim @effects == old @effects

  id = @add(recipe_for(storage, input), Value { ..named(name, @role(input)), storage })
  if storage == :checkpoint { @flow.values[input].saved_at = name.place }
  @bind(name, id, proof_only(meaning.stored(storage, @context().site(name.place), term)))
  @list(:value(id))
}

// Names the request, an item or a position.
fn Tracer.define(edit self, name: Name, id: ValueId, term: ProofOnly<Term>) {
  proved require @holds(id, term)
  claim if succeeds {
    @follows(old self) and @context() == (old self).context().with_name(name, term)
  }

  claim @effects == old @effects

  @check_unused(name)
  @bind(name, id, term)
}

fn named(name: Name, role: Role) -> Value {
  Value { text: name.text, place: name.place, role, is_named: true }
}

fn Tracer.check_unused(self, name: Name) {
  if @names.get(name.text) is some(other) {
    message = "`{name.text}` already has a value, from line {@flow.values[other].place.line}"
    fail Mistake { place: name.place, message }
  }
}

fn Tracer.bind(edit self, name: Name, id: ValueId, term: ProofOnly<Term>) {
  proved require @holds(id, term)

  @names.bind(name.text, id)
  @bindings = proof_only(@bindings + [Binding { name: name.text, term }])
}

fn Tracer.find(self, name: Text, place: Place) -> ValueId {
  claim if succeeds { @holds(result, term_named(@bindings, name)) }

  if @unanswered.has(name) {
    fail Mistake { place, message: "`{name}` has no value here, since its call failed" }
  }

  proof finds_its_binding(@names.bound, @bindings, name)
  @names.get(name) else fail Mistake { place, message: "nothing is named `{name}` here" }
}

fn Tracer.forget_names(edit self, kept: Size) {
  @names.forget(kept)
  @bindings = proof_only(@bindings[..kept])
}

fn Tracer.add(edit self, recipe: Recipe, take value: Value) -> ValueId {
  @flow.values.push(value)
  @flow.graph.add(recipe)  // allow(slow-guard): it only loops over this value's own inputs
}

fn Tracer.list(edit self, entry: Entry) { @flow.handlers[@handler].entries.push(entry) }
