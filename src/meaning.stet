// What a handler's syntax tree means, as README.md describes the language. Only claims use this,
// and it shares nothing with the tracer that it judges.
import ./source { Place }
import ./tree { Expression, Name, Source, Statement, Storage }

// Something that happens once for each request, or for each item of the loop at `depth`.
pub spec data Site { handler: Int, place: Place, depth: Int }

// A value, with each name replaced by what it stands for.
pub spec type Term =
  | label(Text)
  | request(unique_field: Text?)
  | item(list: Term, depth: Int, unique_field: Text?)
  | position(depth: Int)
  | fields(of: Term, names: List<Text>)
  | computed(text: Text, operands: List<Term>)
  | outside(Source, Site)
  | saved(Site, Term)
  | cached(Site, Term)
  | unbound  // A handler that has one of these is refused.

// A call, with the site that says which loops are around it.
pub spec data Effect { site: Site, arguments: List<Term>, key: List<Term> }

// A statement that calls or steers. The others only name values.
pub spec type Act =
  | call(Effect)
  | branch(condition: Term, if_true: List<Act>, if_false: List<Act>)
  | repeat(list: Term, body: List<Act>)
  | stop

pub spec data Binding { name: Text, term: Term }

// What a statement can see. Its depth is the number of loops around it.
pub spec data Context { handler: Int, depth: Int, bindings: List<Binding> }

pub spec fn Context.site(self, place: Place) -> Site {
  Site { handler: @handler, place, depth: @depth }
}

pub spec fn Context.with_name(self, name: Name, term: Term) -> Context {
  Context { ..self, bindings: @bindings + [Binding { name: name.text, term }] }
}

pub spec fn term_named(bindings: [Binding], name: Text) -> Term {
  last = bindings.last() else return :unbound
  if last.name == name { last.term } else { term_named(bindings[..bindings.size - 1], name) }
}

pub spec fn term_of(expression: Expression, context: Context) -> Term {
  match expression.form {
    :label(text) => :label(text)
    :name(name) => term_named(context.bindings, name)
    :fields(base, names) => :fields(term_of(base, context), names)
    :outside(source, _) => :outside(source, context.site(expression.place))
    :computed(operands) => :computed(expression.text, operands.map(one => term_of(one, context)))
  }
}

pub spec fn stored(storage: Storage, site: Site, term: Term) -> Term {
  match storage {
    :memory => term
    :checkpoint => :saved(site, term)
    :cache => :cached(site, term)
  }
}

pub spec fn Context.storing(self, storage: Storage, name: Name, term: Term) -> Context {
  @with_name(name, stored(storage, @site(name.place), term))
}

// What the next statement of the same block can see.
pub spec fn Context.after(self, statement: Statement) -> Context {
  match statement.action {
    :define(storage, name, expression) => @storing(storage, name, term_of(expression, self))
    :store(storage, name) => @storing(storage, name, term_named(@bindings, name.text))
    :call(call, some((storage, name))) =>
      @storing(storage, name, :outside(:answer, @site(call.place)))
    :call(_, none) | :branch(_, _, _) | :repeat(_) | :stop(_) => self
  }
}

pub spec fn Context.after_all(self, statements: [Statement]) -> Context {
  claim result.handler == @handler and result.depth == @depth

  last = statements.last() else return self
  @after_all(statements[..statements.size - 1]).after(last)
}

pub spec fn Context.inside(self, each_item: tree.Loop) -> Context {
  depth = @depth + 1
  deeper = Context { ..self, depth }
  counted = if each_item.position is some(name) {
    deeper.with_name(name, :position(depth))
  } else {
    deeper
  }

  item = Term.item(term_of(each_item.list, self), depth, each_item.item.unique_field)
  counted.with_name(each_item.item.name, item)
}

pub spec fn at_start(id: Int, handler: tree.Handler) -> Context {
  empty = Context { handler: id, depth: 0, bindings: [] }
  empty.with_name(handler.request.name, :request(handler.request.unique_field))
}

pub spec fn effect_of(call: tree.Call, context: Context) -> Effect {
  Effect {
    site: context.site(call.place),
    arguments: call.arguments.map(argument => term_of(argument, context)),
    key: call.key.map(part => term_of(part, context)),
  }
}

pub spec fn act_of(statement: Statement, context: Context) -> Act? {
  match statement.action {
    :define(_, _, _) | :store(_, _) => none
    :call(call, _) => :call(effect_of(call, context))
    :branch(condition, if_true, if_false) =>
      :branch(term_of(condition, context), acts_of(if_true, context), acts_of(if_false, context))
    :repeat(each_item) =>
      :repeat(term_of(each_item.list, context), acts_of(each_item.body, context.inside(each_item)))
    :stop(_) => :stop
  }
}

pub spec fn acts_of(statements: [Statement], context: Context) -> [Act] {
  last = statements.last() else return []
  earlier = statements[..statements.size - 1]
  act = act_of(last, context.after_all(earlier)) else return acts_of(earlier, context)
  acts_of(earlier, context) + [act]
}

// What the handler at a position in the run does.
pub spec fn plan(id: Int, handler: tree.Handler) -> [Act] {
  acts_of(handler.body, at_start(id, handler))
}

// The calls that are written in some acts, however deep, in order.
pub spec fn effects_in(acts: [Act]) -> [Effect] {
  last = acts.last() else return []
  effects_in(acts[..acts.size - 1]) + effects_of(last)
}

pub spec fn effects_of(act: Act) -> [Effect] {
  match act {
    :call(effect) => [effect]
    :branch(_, if_true, if_false) => effects_in(if_true) + effects_in(if_false)
    :repeat(_, body) => effects_in(body)
    :stop => []
  }
}

pub spec fn all_effects(handlers: [tree.Handler]) -> [Effect] {
  last = handlers.last() else return []
  all_effects(handlers[..handlers.size - 1]) + effects_in(plan(handlers.size - 1, last))
}
