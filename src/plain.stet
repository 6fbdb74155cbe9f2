// The checker's rules, stated plainly on what a handler means. The tracer is proved to apply them.
import ./keys { Role }
import ./meaning { Act, Term }

// Only a `save` makes an outside value stable. A kept refusal is as stable as its key.
pub spec fn is_stable(term: Term) -> Bool {
  match term {
    :label(_) | :request(_) | :position(_) | :saved(_, _) => true
    :outside(_, _) | :unbound => false
    :item(inner, _, _) | :fields(inner, _) | :cached(_, inner) => is_stable(inner)
    :computed(_, operands) | :kept_refusal(_, operands) => every operand in operands {
      is_stable(operand)
    }
  }
}

// The value that was saved or cached.
pub spec fn unstored(term: Term) -> Term {
  if term is :saved(_, inner) | :cached(_, inner) { unstored(inner) } else { term }
}

pub spec data Subject { depth: Int, unique_field: Text? }

pub spec fn as_subject(term: Term) -> Subject? {
  match unstored(term) {
    :request(unique_field) => Subject { depth: 0, unique_field }
    :item(_, depth, unique_field) => Subject { depth, unique_field }
    else => none
  }
}

pub spec fn has_role(term: Term, role: Role) -> Bool {
  match unstored(term) {
    :label(text) => role is :label(label) and label == text
    :request(_) => role is :subject(0)
    :item(_, depth, _) => role is :subject(of) and of == depth
    :position(depth) => role is :identity(of) and of == depth
    :fields(base, names) => if as_subject(base) is some(subject)
        and names is [name]
        and subject.unique_field == name {
      role is :identity(of) and of == subject.depth
    } else {
      role is :unknown
    }
    :outside(:uuid, site) => role is :fresh(origin, depth)
      and origin.handler == site.handler
      and origin.place == site.place
      and depth == site.depth
    else => role is :unknown
  }
}

// What some acts might do, if every decision could go either way.
pub spec data Reach { has_call: Bool = false, may_return: Bool = false, may_finish: Bool = true }

pub spec fn Reach.then(self, next: Reach) -> Reach {
  Reach { ..@or_else(next), may_finish: @may_finish and next.may_finish }
}

pub spec fn Reach.or_else(self, other: Reach) -> Reach {
  Reach {
    has_call: @has_call or other.has_call,
    may_return: @may_return or other.may_return,
    may_finish: @may_finish or other.may_finish,
  }
}

pub spec fn reach_of_all(acts: [Act]) -> Reach {
  last = acts.last() else return Reach {}
  reach_of_all(acts[..acts.size - 1]).then(reach_of(last))
}

pub spec fn reach_of(act: Act) -> Reach {
  match act {
    :call(_, on_failure) => Reach { has_call: true }.then(reach_of_all(on_failure))
    :branch(_, if_true, if_false) => reach_of_all(if_true).or_else(reach_of_all(if_false))
    :repeat(_, body) => reach_of_all(body).or_else(Reach {})
    :stop => Reach { may_return: true, may_finish: false }
  }
}

// Here and below, `is_followed` says whether a call can come afterward.
pub spec fn Reach.leads_to_call(self, is_followed: Bool) -> Bool {
  @has_call or (@may_finish and is_followed)
}

// A decision guards a call if it's inside one of its ways, or if just one of them might get to it.
pub spec fn is_guard(yes: Reach, no: Reach, is_followed: Bool) -> Bool {
  yes.has_call
    or no.has_call
    or (is_followed and ((yes.may_finish and no.may_return) or (no.may_finish and yes.may_return)))
}

// Every condition and list that guards a call is stable.
pub spec fn are_settled(acts: [Act], is_followed: Bool) -> Bool {
  last = acts.last() else return true
  is_settled(last, is_followed)
    and are_settled(acts[..acts.size - 1], reach_of(last).leads_to_call(is_followed))
}

pub spec fn is_settled(act: Act, is_followed: Bool) -> Bool {
  match act {
    :stop => true
    :call(_, on_failure) => are_settled(on_failure, is_followed)
    :branch(condition, if_true, if_false) => (is_stable(condition)
        or not is_guard(reach_of_all(if_true), reach_of_all(if_false), is_followed))
      and are_settled(if_true, is_followed)
      and are_settled(if_false, is_followed)
    :repeat(list, body) => (is_stable(list)
        or not is_guard(reach_of_all(body), Reach {}, is_followed))
      and are_settled(body, is_followed or reach_of_all(body).has_call)
  }
}
