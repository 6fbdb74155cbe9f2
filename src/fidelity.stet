// What it takes for a Flow to be true to the handlers that it was traced from.
import ./control { Block, Step, guards_among, guards_in }
import ./flow { Call, Decision, DecisionId, Flow }
import ./meaning {
  Act, Context, Effect, Term, act_of, acts_of, all_effects, effects_in, effects_of, plan,
}
import ./plain
import ./rules
import ./stability { ValueId }
import ./tree

pub spec fn is_faithful(flow: Flow) -> Bool {
  flow.values.size == flow.graph.causes.size
    and flow.handlers.size == flow.sources.size
    and (every id, handler in flow.handlers { handler.name == flow.sources[id].name.text })
    and has_calls(flow, all_effects(flow.sources))
    and (every decision in flow.decisions {
      decision.handler < flow.handlers.size and decision.value < flow.graph.causes.size
    })
    and every id, handler in flow.sources {
      rules.has_stable_guards(flow, id) == plain.are_settled(plan(id, handler), false)
    }
}

// No call is left out. Each has all of its arguments and its key, and a scope for each loop.
pub spec fn has_calls(flow: Flow, effects: [Effect]) -> Bool {
  flow.calls.size == effects.size
    and every id, call in flow.calls { makes(flow, call, effects[id]) }
}

pub spec fn makes(flow: Flow, call: Call, effect: Effect) -> Bool {
  call.handler == effect.site.handler
    and call.place == effect.site.place
    and call.keeps_refusals == effect.keeps_refusals
    and call.scopes.size == 1 + effect.site.depth
    and call.arguments.size == effect.arguments.size
    and (every at, argument in effect.arguments { describes(flow, call.arguments[at], argument) })
    and call.key.size == effect.key.size
    and call.parts.size == effect.key.size
    and every at, part in effect.key {
      describes(flow, call.key[at], part) and call.parts[at].pieces == plain.pieces_of(part)
    }
}

// The value has the class and the role that the plain rules give the term.
pub spec fn describes(flow: Flow, id: ValueId, term: Term) -> Bool {
  id < flow.values.size
    and id < flow.graph.causes.size
    and (flow.graph.causes[id] is none) == plain.is_stable(term)
    and plain.has_role(term, flow.values[id].role)
}

// Tracing adds values, and never changes the class or the role of an earlier one.
pub spec fn keeps_values(before: Flow, after: Flow) -> Bool {
  before.values.size <= after.values.size
    and before.graph.causes.size <= after.graph.causes.size
    and (every id, value in before.values { after.values[id].role == value.role })
    and (every id, cause in before.graph.causes { after.graph.causes[id] == cause })
}

// Tracing a handler only adds decisions of its own, and they get their guards at its end.
pub spec fn keeps_decisions(before: Flow, after: Flow, handler: Int) -> Bool {
  before.decisions.size <= after.decisions.size and every id, decision in after.decisions {
    if id < before.decisions.size {
      decision == before.decisions[id]
    } else {
      decision.handler == handler and decision.guard is none
    }
  }
}

// A block has a changeable guard just when its acts do, whether or not a call follows them.
pub spec fn outlines(flow: Flow, handler: Int, block: Block, acts: [Act]) -> Bool {
  block.reach() == plain.reach_of_all(acts)
    and settle(flow, handler, guards_among(block.steps, false), plain.are_settled(acts, false))
    and settle(flow, handler, guards_among(block.steps, true), plain.are_settled(acts, true))
}

pub spec fn outlines_one(flow: Flow, handler: Int, step: Step, act: Act) -> Bool {
  step.reach() == plain.reach_of(act)
    and settle(flow, handler, guards_in(step, false), plain.is_settled(act, false))
    and settle(flow, handler, guards_in(step, true), plain.is_settled(act, true))
}

// The guards are the handler's own decisions, and `is_settled` says whether they're all stable.
pub spec fn settle(flow: Flow, handler: Int, guards: [DecisionId], is_settled: Bool) -> Bool {
  (every id in guards {
    id < flow.decisions.size and flow.decisions[id].handler == handler
  }) and is_settled == every id in guards { rules.is_stable(flow.graph, flow.decisions[id].value) }
}

// The listed decisions get a guard, and nothing else changes.
pub spec fn marks(before: [Decision], after: [Decision], guards: [DecisionId]) -> Bool {
  after.size == before.size and every id, decision in after {
    decision.handler == before[id].handler
      and decision.value == before[id].value
      and (decision.guard is not none) == (before[id].guard is not none or guards.has(id))
  }
}

// The last step of tracing a handler: `traced` has its values and calls, and `marked` its guards.
pub proof fn stays_faithful(
  before: Flow,
  traced: Flow,
  marked: Flow,
  source: tree.Handler,
  body: Block,
) {
  spec id = before.handlers.size

  require is_faithful(before), keeps_values(before, traced), keeps_decisions(before, traced, id)
  require outlines(traced, id, body, plan(id, source))
  require marks(traced.decisions, marked.decisions, guards_among(body.steps, false))
  require marked.graph.causes == traced.graph.causes, marked.sources == before.sources + [source]

  claim every other, handler in marked.sources {
    rules.has_stable_guards(marked, other) == plain.are_settled(plan(other, handler), false)
  }
}

// A handler's calls are among the run's, and are marked as its own.
pub proof fn has_its_calls(sources: [tree.Handler], id: Int) {
  require 0 <= id < sources.size
  claim every effect in effects_in(plan(id, sources[id])) {
    all_effects(sources).has(effect) and effect.site.handler == id
  }

  block_owns_its_calls(sources[id].body, meaning.at_start(id, sources[id]))
  if id < sources.size - 1 { has_its_calls(sources[..sources.size - 1], id) }
}

proof fn block_owns_its_calls(statements: [tree.Statement], context: Context) {
  claim every effect in effects_in(acts_of(statements, context)) {
    effect.site.handler == context.handler
  }

  if statements.last() is some(last) {
    earlier = statements[..statements.size - 1]
    block_owns_its_calls(earlier, context)
  }
}
