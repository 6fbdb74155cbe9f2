// Finds which decisions guard a call: those with a call inside them, and those that can return
// before a call that comes later, or in a later pass of a loop.
import ./flow { CallId, DecisionId, Guard }
import ./plain { Reach, is_guard }

// The outline of some statements. Code that can never run is refused, so every step is reachable.
pub type Block {
  pub readonly steps: List<Step> = [],
  first_call: CallId? = none,
  may_return: Bool = false,
  pub readonly may_finish: Bool = true,
}
  claim leads_to_call(@steps, false) == (@first_call is not none)
  claim leads_to_call(@steps, true) == (@first_call is not none or @may_finish)

pub type Step =
  | call(CallId, on_failure: Block)  // the branch that its failure blocks make, if it has any
  | branch(DecisionId, if_true: Block, if_false: Block)
  | repeat(DecisionId, body: Block)
  | stop

pub spec fn Block.reach(self) -> Reach {
  Reach { has_call: @first_call is not none, may_return: @may_return, may_finish: @may_finish }
}

pub spec fn Step.reach(self) -> Reach {
  match self {
    :call(_, on_failure) => Reach { has_call: true }.then(on_failure.reach())
    :branch(_, if_true, if_false) => if_true.reach().or_else(if_false.reach())
    :repeat(_, body) => body.reach().or_else(Reach {})
    :stop => Reach { may_return: true, may_finish: false }
  }
}

spec fn leads_to_call(steps: [Step], is_followed: Bool) -> Bool {
  last = steps.last() else return is_followed
  leads_to_call(steps[..steps.size - 1], last.reach().leads_to_call(is_followed))
}

// The decisions that guard a call, from the last step to the first.
pub spec fn guards_among(steps: [Step], is_followed: Bool) -> [DecisionId] {
  last = steps.last() else return []
  guards_in(last, is_followed)
    + guards_among(steps[..steps.size - 1], last.reach().leads_to_call(is_followed))
}

pub spec fn guards_in(step: Step, is_followed: Bool) -> [DecisionId] {
  match step {
    :stop => []
    :call(_, on_failure) => guards_among(on_failure.steps, is_followed)
    :branch(decision, if_true, if_false) => (if is_guard(
      if_true.reach(),
      if_false.reach(),
      is_followed,
    ) {
      [decision]
    } else {
      []
    })
      + guards_among(if_true.steps, is_followed)
      + guards_among(if_false.steps, is_followed)
    :repeat(decision, body) => (if is_guard(body.reach(), Reach {}, is_followed) {
      [decision]
    } else {
      []
    }) + guards_among(body.steps, is_followed or body.reach().has_call)
  }
}

pub spec fn decisions_in(found: [(DecisionId, Guard)]) -> [DecisionId] { found.map(one => one.0) }

pub fn Block.new() -> Block {
  claim result.steps.is_empty() and result.reach() == Reach {}

  Block {}
}

pub fn Block.of(take step: Step) -> Block {
  claim result.steps == [old step] and result.reach() == (old step).reach()

  var block = Block()
  block.push(step)
  block
}

pub fn Block.push(edit self, take step: Step) {
  require @may_finish
  claim @steps == old @steps + [old step]
    and @reach() == (old self).reach().then((old step).reach())

  match step {
    :call(call, on_failure) => {
      @first_call = @first_call else call
      @may_return = @may_return or on_failure.may_return
      @may_finish = on_failure.may_finish
    }
    :branch(_, if_true, if_false) => {
      @first_call = @first_call else if_true.first_call else if_false.first_call
      @may_return = @may_return or if_true.may_return or if_false.may_return
      @may_finish = if_true.may_finish or if_false.may_finish
    }
    :repeat(_, body) => {  // The list may be empty, so a loop can always finish.
      @first_call = @first_call else body.first_call
      @may_return = @may_return or body.may_return
    }
    :stop => {
      @may_return = true
      @may_finish = false
    }
  }

  @steps.push(step)
}

pub fn guards(handler_body: Block) -> List<(DecisionId, Guard)> {
  claim decisions_in(result) == guards_among(handler_body.steps, false)

  var found = List<(DecisionId, Guard)>()
  _ = walk(handler_body, none, edit found)
  found
}

// Walks backward. `after` is a call that can follow the block, and the result is one that can
// follow its start.
fn walk(block: Block, after: CallId?, edit found: List<(DecisionId, Guard)>) -> CallId? {
  spec is_followed = after is not none
  spec all_found = decisions_in(old found) + guards_among(block.steps, is_followed)
  claim decisions_in(found) == all_found
  claim (result is not none) == block.reach().leads_to_call(is_followed)

  var next = after
  for at, step in reverse block.steps {
    spec left = block.steps[..at]

    invariant decisions_in(found) + guards_among(left, next is not none) == all_found
    invariant leads_to_call(left, next is not none) == leads_to_call(block.steps, is_followed)

    match step {
      :call(call, on_failure) => {
        _ = walk(on_failure, next, edit found)
        next = call
      }
      :stop => next = none
      :branch(decision, if_true, if_false) => {
        if branch_guard(if_true, if_false, next) is some(guard) { found.push((decision, guard)) }
        next_if_true = walk(if_true, next, edit found)
        next_if_false = walk(if_false, next, edit found)
        next = next_if_true else next_if_false
      }
      :repeat(decision, body) => {
        // A list decides whether its body runs, as a condition does.
        if branch_guard(body, Block {}, next) is some(guard) { found.push((decision, guard)) }
        next = walk(body, next else body.first_call, edit found) else next
      }
    }
  }

  next
}

fn branch_guard(if_true: Block, if_false: Block, next: CallId?) -> Guard? {
  claim (result is not none) == is_guard(if_true.reach(), if_false.reach(), next is not none)

  on_false = call_at_stake(if_false, if_true, next)
  on_true = call_at_stake(if_true, if_false, next)
    else return Guard { call: try on_false, outcome: false, otherwise: none }

  Guard {
    call: on_true,
    outcome: true,
    otherwise: if on_false == on_true { none } else { on_false },
    is_in_true_block: if_true.first_call is not none,
  }
}

// Returns a call that can be sent by way of `taken`, and missed by way of `other`.
fn call_at_stake(taken: Block, other: Block, next: CallId?) -> CallId? {
  taken.first_call else if taken.may_finish and other.may_return { next } else { none }
}
