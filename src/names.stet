// The names that a statement can see, and the value that each stands for.
import ./stability { ValueId }

pub data Bound { name: Text, value: ValueId }

pub type Names {
  current: Map<Text, ValueId> = Map(),
  // What each name stood for before an open block bound it, oldest first.
  hidden: List<(Text, ValueId?)> = [],
  // The plain list that those two stand for.
  pub readonly bound: ProofOnly<List<Bound>> = proof_only([]),
}
  claim every name: Text { @current.get(name) == latest(@bound, name) }
  claim @hidden.size == @bound.size
  claim every at, (name, earlier) in @hidden {
    name == @bound[at].name and earlier == latest(@bound[..at], name)
  }

pub spec fn latest(bound: [Bound], name: Text) -> ValueId? {
  last = bound.last() else return none
  if last.name == name { last.value } else { latest(bound[..bound.size - 1], name) }
}

pub fn Names.new() -> Names {
  claim result.bound.is_empty()

  Names {}
}

pub fn Names.count(self) -> Size {
  claim result == @bound.size

  @hidden.size
}

pub fn Names.get(self, name: Text) -> ValueId? {
  claim result == latest(@bound, name)

  @current.get(name)
}

pub fn Names.bind(edit self, name: Text, value: ValueId) {
  claim @bound == old @bound + [Bound { name, value }]

  @hidden.push((name, @current.get(name)))
  @current[name] = value
  @bound = proof_only(@bound + [Bound { name, value }])
}

// Undoes all but the first `kept` bindings.
pub fn Names.forget(edit self, kept: Size) {
  require kept <= @count()
  claim @bound == (old @bound)[..kept]

  forgotten = @hidden.split_off(kept)
  for at, (name, earlier) in reverse forgotten {
    invariant every other: Text { @current.get(other) == latest(@bound[..kept + at], other) }

    if earlier is some(id) { @current[name] = id } else { _ = @current.swap_remove(name) }
  }

  @bound = proof_only(@bound[..kept])
}
