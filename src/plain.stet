// The checker's rules, stated plainly on what a handler means. The tracer is proved to apply them.
import ./keys { Role }
import ./meaning { Term }

// Only a `save` makes an outside value stable.
pub spec fn is_stable(term: Term) -> Bool {
  match term {
    :label(_) | :request(_) | :position(_) | :saved(_, _) => true
    :outside(_, _) | :unbound => false
    :item(inner, _, _) | :fields(inner, _) | :cached(_, inner) => is_stable(inner)
    :computed(_, operands) => every operand in operands { is_stable(operand) }
  }
}

// The value that was saved or cached.
pub spec fn unstored(term: Term) -> Term {
  if term is :saved(_, inner) | :cached(_, inner) { unstored(inner) } else { term }
}

pub spec data Subject { depth: Int, unique_field: Text? }

pub spec fn as_subject(term: Term) -> Subject? {
  match unstored(term) {
    :request(unique_field) => Subject { depth: 0, unique_field }
    :item(_, depth, unique_field) => Subject { depth, unique_field }
    else => none
  }
}

pub spec fn has_role(term: Term, role: Role) -> Bool {
  match unstored(term) {
    :label(text) => role is :label(label) and label == text
    :request(_) => role is :subject(0)
    :item(_, depth, _) => role is :subject(of) and of == depth
    :position(depth) => role is :identity(of) and of == depth
    :fields(base, names) => if as_subject(base) is some(subject)
        and names is [name]
        and subject.unique_field == name {
      role is :identity(of) and of == subject.depth
    } else {
      role is :unknown
    }
    :outside(:uuid, site) => role is :fresh(origin, depth)
      and origin.handler == site.handler
      and origin.place == site.place
      and depth == site.depth
    else => role is :unknown
  }
}
