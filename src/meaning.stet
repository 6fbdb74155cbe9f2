// What a handler's syntax tree means, as README.md describes the language. Only claims use this,
// and it shares nothing with the tracer that it judges.
import ./source { Place }
import ./tree { Expression, Failure, Name, Source, Statement, Storage }

// Something that happens once for each request, or for each item of the loop at `depth`.
pub spec data Site { handler: Int, place: Place, depth: Int }

// A value, with each name replaced by what it stands for.
pub spec type Term =
  | label(Text)
  | number(Text)
  | request(unique_field: Text?)
  | item(list: Term, depth: Int, unique_field: Text?)
  | position(depth: Int)
  | fields(of: Term, names: List<Text>)
  | joined(operands: List<Term>)
  | computed(text: Text, operands: List<Term>)
  | outside(Source, Site)
  | saved(Site, Term)
  | cached(Site, Term)
  | kept_refusal(partner: Text, key: List<Term>)  // whether the partner refuses that key, for good
  | unbound                                       // A handler that has one of these is refused.

// A call, with the site that says which loops are around it.
pub spec data Effect {
  site: Site,
  partner: Text,
  keeps_refusals: Bool,
  arguments: List<Term>,
  key: List<Term>,
}

// A statement that calls or steers. The others only name values.
pub spec type Act =
  | call(Effect, on_failure: List<Act>)  // the branch that its failure blocks make, if it has any
  | branch(condition: Term, if_true: List<Act>, if_false: List<Act>)
  | repeat(list: Term, body: List<Act>)
  | stop

pub spec data Binding { name: Text, term: Term }

// What a statement can see. Its depth is the number of loops around it.
pub spec data Context { handler: Int, keepers: List<Text>, depth: Int, bindings: List<Binding> }

pub spec fn Context.site(self, place: Place) -> Site {
  Site { handler: @handler, place, depth: @depth }
}

pub spec fn Context.with_name(self, name: Name, term: Term) -> Context {
  Context { ..self, bindings: @bindings + [Binding { name: name.text, term }] }
}

pub spec fn term_named(bindings: [Binding], name: Text) -> Term {
  last = bindings.last() else return :unbound
  if last.name == name { last.term } else { term_named(bindings[..bindings.size - 1], name) }
}

pub spec fn term_of(expression: Expression, context: Context) -> Term {
  match expression.form {
    :label(text) => :label(text)
    :number(text) => :number(text)
    :name(name) => term_named(context.bindings, name)
    :fields(base, names) => :fields(term_of(base, context), names)
    :outside(source, _) => :outside(source, context.site(expression.place))
    :sum(operands) => {
      terms = operands.map(one => term_of(one, context))
      if terms is [first, ..] and is_text(first) {
        :joined(terms)
      } else {
        :computed(expression.text, terms)
      }
    }
    :computed(operands) => :computed(expression.text, operands.map(one => term_of(one, context)))
  }
}

// A `+` joins when the value on its left is a quoted text, or is itself joined.
pub spec fn is_text(term: Term) -> Bool {
  match term {
    :label(_) | :joined(_) => true
    :saved(_, inner) | :cached(_, inner) => is_text(inner)
    else => false
  }
}

pub spec fn stored(storage: Storage, site: Site, term: Term) -> Term {
  match storage {
    :memory => term
    :checkpoint => :saved(site, term)
    :cache => :cached(site, term)
  }
}

pub spec fn Context.storing(self, storage: Storage, name: Name, term: Term) -> Context {
  @with_name(name, stored(storage, @site(name.place), term))
}

// What the next statement of the same block can see.
pub spec fn Context.after(self, statement: Statement) -> Context {
  match statement.action {
    :define(storage, name, expression) => @storing(storage, name, term_of(expression, self))
    :store(storage, name) => @storing(storage, name, term_named(@bindings, name.text))
    :call(call, some((storage, name))) =>
      @storing(storage, name, :outside(:answer, @site(call.place)))
    :call(_, none) | :branch(_, _, _) | :repeat(_) | :stop(_) => self
  }
}

pub spec fn Context.after_all(self, statements: [Statement]) -> Context {
  claim result.handler == @handler and result.keepers == @keepers and result.depth == @depth

  last = statements.last() else return self
  @after_all(statements[..statements.size - 1]).after(last)
}

pub spec fn Context.inside(self, each_item: tree.Loop) -> Context {
  depth = @depth + 1
  deeper = Context { ..self, depth }
  counted = if each_item.position is some(name) {
    deeper.with_name(name, :position(depth))
  } else {
    deeper
  }

  item = Term.item(term_of(each_item.list, self), depth, each_item.item.unique_field)
  counted.with_name(each_item.item.name, item)
}

pub spec fn at_start(id: Int, handler: tree.Handler) -> Context {
  empty = Context { handler: id, keepers: handler.keepers.value, depth: 0, bindings: [] }
  empty.with_name(handler.request.name, :request(handler.request.unique_field))
}

pub spec fn effect_of(call: tree.Call, context: Context) -> Effect {
  Effect {
    site: context.site(call.place),
    partner: call.partner,
    keeps_refusals: context.keepers.has(call.partner),
    arguments: call.arguments.map(argument => term_of(argument, context)),
    key: call.key.map(part => term_of(part, context)),
  }
}

// Whether a call fails in that way.
pub spec fn term_of_failure(failure: Failure, effect: Effect) -> Term {
  match failure {
    :timeout => :outside(:timeout, effect.site)
    :refusal if effect.keeps_refusals and not effect.key.is_empty() =>
      :kept_refusal(effect.partner, effect.key)
    :refusal => :outside(:refusal, effect.site)
  }
}

// `if TIMED_OUT { ... } else if REFUSED { ... }`. A failure with no block needs no branch, since
// it's a crash. `context` is that just after the call, though a block that uses the answer is
// refused.
pub spec fn acts_on_failure(call: tree.Call, effect: Effect, context: Context) -> [Act] {
  if_in_time = acts_on_refusal(call, effect, context)
  on_timeout = call.on_timeout else return if_in_time
  if_late = acts_of(on_timeout.body, context)

  // The two ways are in the order they're written, as their calls are. Any attempt may go either
  // way, so it makes no difference which of them counts as true.
  if call.on_refusal is some(on_refusal) and on_timeout.place.is_after(on_refusal.place) {
    [:branch(term_of_failure(:timeout, effect), if_in_time, if_late)]
  } else {
    [:branch(term_of_failure(:timeout, effect), if_late, if_in_time)]
  }
}

pub spec fn acts_on_refusal(call: tree.Call, effect: Effect, context: Context) -> [Act] {
  on_refusal = call.on_refusal else return []
  [:branch(term_of_failure(:refusal, effect), acts_of(on_refusal.body, context), [])]
}

pub spec fn act_of(statement: Statement, context: Context) -> Act? {
  match statement.action {
    :define(_, _, _) | :store(_, _) => none
    :call(call, _) => {
      effect = effect_of(call, context)
      :call(effect, acts_on_failure(call, effect, context.after(statement)))
    }
    :branch(condition, if_true, if_false) =>
      :branch(term_of(condition, context), acts_of(if_true, context), acts_of(if_false, context))
    :repeat(each_item) =>
      :repeat(term_of(each_item.list, context), acts_of(each_item.body, context.inside(each_item)))
    :stop(_) => :stop
  }
}

pub spec fn acts_of(statements: [Statement], context: Context) -> [Act] {
  last = statements.last() else return []
  earlier = statements[..statements.size - 1]
  act = act_of(last, context.after_all(earlier)) else return acts_of(earlier, context)
  acts_of(earlier, context) + [act]
}

// What the handler at a position in the run does.
pub spec fn plan(id: Int, handler: tree.Handler) -> [Act] {
  acts_of(handler.body, at_start(id, handler))
}

// The calls that are written in some acts, however deep, in order.
pub spec fn effects_in(acts: [Act]) -> [Effect] {
  last = acts.last() else return []
  effects_in(acts[..acts.size - 1]) + effects_of(last)
}

pub spec fn effects_of(act: Act) -> [Effect] {
  match act {
    :call(effect, on_failure) => [effect] + effects_in(on_failure)
    :branch(_, if_true, if_false) => effects_in(if_true) + effects_in(if_false)
    :repeat(_, body) => effects_in(body)
    :stop => []
  }
}

pub spec fn all_effects(handlers: [tree.Handler]) -> [Effect] {
  last = handlers.last() else return []
  all_effects(handlers[..handlers.size - 1]) + effects_in(plan(handlers.size - 1, last))
}
