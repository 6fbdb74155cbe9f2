// Finds which decisions guard a call: those with a call inside them, and those that can return
// before a call that comes later, or in a later pass of a loop.
import ./flow { CallId, DecisionId, Guard }

// The outline of some statements. Code that can never run is refused, so every step is reachable.
pub type Block {
  steps: List<Step> = [],
  first_call: CallId? = none,
  may_return: Bool = false,
  pub readonly may_finish: Bool = true,
}

pub type Step =
  | call(CallId)
  | branch(DecisionId, if_true: Block, if_false: Block)
  | repeat(DecisionId, body: Block)
  | stop

pub fn Block.new() -> Block { Block {} }

pub fn Block.push(edit self, take step: Step) {
  require @may_finish

  match step {
    :call(call) => @first_call = @first_call else call
    :branch(_, if_true, if_false) => {
      @first_call = @first_call else if_true.first_call else if_false.first_call
      @may_return = @may_return or if_true.may_return or if_false.may_return
      @may_finish = if_true.may_finish or if_false.may_finish
    }
    :repeat(_, body) => {  // The list may be empty, so a loop can always finish.
      @first_call = @first_call else body.first_call
      @may_return = @may_return or body.may_return
    }
    :stop => {
      @may_return = true
      @may_finish = false
    }
  }

  @steps.push(step)
}

pub fn guards(handler_body: Block) -> List<(DecisionId, Guard)> {
  var found = List<(DecisionId, Guard)>()
  _ = walk(handler_body, none, edit found)
  found
}

// Walks backward. `after` is a call that can follow the block, and the result is one that can
// follow its start.
fn walk(block: Block, after: CallId?, edit found: List<(DecisionId, Guard)>) -> CallId? {
  var next = after
  for step in reverse block.steps {
    match step {
      :call(call) => next = call
      :stop => next = none
      :branch(decision, if_true, if_false) => {
        if branch_guard(if_true, if_false, next) is some(guard) { found.push((decision, guard)) }
        next_if_true = walk(if_true, next, edit found)
        next_if_false = walk(if_false, next, edit found)
        next = next_if_true else next_if_false
      }
      :repeat(decision, body) => {
        // A list decides whether its body runs, as a condition does.
        if branch_guard(body, Block {}, next) is some(guard) { found.push((decision, guard)) }
        next = walk(body, next else body.first_call, edit found) else next
      }
    }
  }

  next
}

fn branch_guard(if_true: Block, if_false: Block, next: CallId?) -> Guard? {
  on_false = call_at_stake(if_false, if_true, next)
  on_true = call_at_stake(if_true, if_false, next)
    else return Guard { call: try on_false, outcome: false, otherwise: none }

  Guard {
    call: on_true,
    outcome: true,
    otherwise: if on_false == on_true { none } else { on_false },
  }
}

// Returns a call that can be sent by way of `taken`, and missed by way of `other`.
fn call_at_stake(taken: Block, other: Block, next: CallId?) -> CallId? {
  taken.first_call else if taken.may_finish and other.may_return { next } else { none }
}
