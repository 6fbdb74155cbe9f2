// The checker's rules, stated plainly on what a handler means. The tracer is proved to apply them.
import ./joins { Piece }
import ./keys { Origin, Role }
import ./meaning { Act, Term }

// Only a `save` makes an outside value stable. A kept refusal is as stable as its key.
pub spec fn is_stable(term: Term) -> Bool {
  match term {
    :label(_) | :number(_) | :request(_) | :position(_) | :saved(_, _) => true
    :outside(_, _) | :unbound => false
    :item(inner, _, _) | :fields(inner, _) | :cached(_, inner) => is_stable(inner)
    :joined(operands)
      | :computed(_, operands)
      | :kept_refusal(_, operands) => every operand in operands { is_stable(operand) }
  }
}

// The value that was saved or cached.
pub spec fn unstored(term: Term) -> Term {
  claim is_in_request(result) == is_in_request(term)
  claim result is not :saved(_, _) | :cached(_, _)

  if term is :saved(_, inner) | :cached(_, inner) { unstored(inner) } else { term }
}

pub spec data Subject { depth: Int, unique_field: Text? }

pub spec fn as_subject(term: Term) -> Subject? {
  match unstored(term) {
    :request(unique_field) => Subject { depth: 0, unique_field }
    :item(_, depth, unique_field) if depth > 0 => Subject { depth, unique_field }
    else => none
  }
}

// The request itself or one of its fields, by any number of steps.
pub spec fn is_in_request(term: Term) -> Bool {
  match term {
    :request(_) => true
    :fields(inner, _) | :saved(_, inner) | :cached(_, inner) => is_in_request(inner)
    else => false
  }
}

pub spec fn has_role(term: Term, role: Role) -> Bool {
  match unstored(term) {
    :request(_) => role is :subject(0)
    :item(_, depth, _) => role is :subject(of) and of == depth and depth > 0
    :label(text) => role is :quoted(quoted) and quoted.value == text
    :joined(_) => role is :joined(pieces) and pieces.value == pieces_of(term)
    else => role is :other(piece) and piece == piece_of(unstored(term))
  }
}

// What's known of the pieces that a value is written out from.
pub spec fn pieces_of(term: Term) -> [Piece] {
  match term {
    :saved(_, inner) | :cached(_, inner) => pieces_of(inner)
    :joined(operands) => joins.abridgement(operands.flat_map(operand => pieces_of(operand)))
    else => [piece_of(term)]
  }
}

// A term's texts and numbers have no limit, but those of a term that has a role all fit.
pub spec fn piece_of(term: Term) -> Piece {
  match term {
    :label(text) | :number(text) if text.size <= Size.max_items() => :quoted(Frozen.of(text))
    :position(depth) if is_size(depth) => :position(depth)
    :fields(base, names) => if as_subject(base) is some(subject)
        and is_size(subject.depth)
        and names is [name]
        and subject.unique_field == name {
      :unique(subject.depth)
    } else if is_in_request(base) {
      :detail
    } else {
      :anything
    }
    :outside(:uuid, site) if is_size(site.handler) and is_size(site.depth) =>
      :uuid(Origin { handler: site.handler, place: site.place }, site.depth)
    else => :anything
  }
}

spec fn is_size(number: Int) -> Bool { 0 <= number <= 1 << 56 }

pub proof fn roles_have_their_pieces(term: Term, role: Role) {
  require has_role(term, role)
  claim keys.pieces_in(role) == pieces_of(term)
  claim meaning.is_text(term) == (role is :quoted(_) | :joined(_))

  if term is :saved(_, inner) | :cached(_, inner) { roles_have_their_pieces(inner, role) }
}

pub proof fn operands_have_their_pieces(terms: [Term], roles: [Role]) {
  require terms.size == roles.size, every at, term in terms { has_role(term, roles[at]) }
  claim roles.flat_map(role => keys.pieces_in(role)) == terms.flat_map(term => pieces_of(term))
  claim if not terms.is_empty() {
    meaning.is_text(terms[0]) == (roles[0] is :quoted(_) | :joined(_))
  }

  prove every at, term in terms {
    keys.pieces_in(roles[at]) == pieces_of(term)
      and meaning.is_text(term) == (roles[at] is :quoted(_) | :joined(_))
  } by {
    roles_have_their_pieces(term, roles[at])
  }
}

// What some acts might do, if every decision could go either way.
pub spec data Reach { has_call: Bool = false, may_return: Bool = false, may_finish: Bool = true }

pub spec fn Reach.then(self, next: Reach) -> Reach {
  Reach { ..@or_else(next), may_finish: @may_finish and next.may_finish }
}

pub spec fn Reach.or_else(self, other: Reach) -> Reach {
  Reach {
    has_call: @has_call or other.has_call,
    may_return: @may_return or other.may_return,
    may_finish: @may_finish or other.may_finish,
  }
}

pub spec fn reach_of_all(acts: [Act]) -> Reach {
  last = acts.last() else return Reach {}
  reach_of_all(acts[..acts.size - 1]).then(reach_of(last))
}

pub spec fn reach_of(act: Act) -> Reach {
  match act {
    :call(_, on_failure) => Reach { has_call: true }.then(reach_of_all(on_failure))
    :branch(_, if_true, if_false) => reach_of_all(if_true).or_else(reach_of_all(if_false))
    :repeat(_, body) => reach_of_all(body).or_else(Reach {})
    :stop => Reach { may_return: true, may_finish: false }
  }
}

// Here and below, `is_followed` says whether a call can come afterward.
pub spec fn Reach.leads_to_call(self, is_followed: Bool) -> Bool {
  @has_call or (@may_finish and is_followed)
}

// A decision guards a call if it's inside one of its ways, or if just one of them might get to it.
pub spec fn is_guard(yes: Reach, no: Reach, is_followed: Bool) -> Bool {
  yes.has_call
    or no.has_call
    or (is_followed and ((yes.may_finish and no.may_return) or (no.may_finish and yes.may_return)))
}

// Every condition and list that guards a call is stable.
pub spec fn are_settled(acts: [Act], is_followed: Bool) -> Bool {
  last = acts.last() else return true
  is_settled(last, is_followed)
    and are_settled(acts[..acts.size - 1], reach_of(last).leads_to_call(is_followed))
}

pub spec fn is_settled(act: Act, is_followed: Bool) -> Bool {
  match act {
    :stop => true
    :call(_, on_failure) => are_settled(on_failure, is_followed)
    :branch(condition, if_true, if_false) => (is_stable(condition)
        or not is_guard(reach_of_all(if_true), reach_of_all(if_false), is_followed))
      and are_settled(if_true, is_followed)
      and are_settled(if_false, is_followed)
    :repeat(list, body) => (is_stable(list)
        or not is_guard(reach_of_all(body), Reach {}, is_followed))
      and are_settled(body, is_followed or reach_of_all(body).has_call)
  }
}
