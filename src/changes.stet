// Proves that no value is called changeable needlessly, by building a world where each one changes.
//
// In that world, whatever a retry gets from outside is a marked text, and so is all that's computed
// from a marked text. The first attempt wins each checkpoint, and the retry finds each cache lost.
import ./engine { Attempt, Datum, Question, World, path_to }
import ./meaning { Term }
import ./plain { is_stable }
import ./retries

// No quoted text has this byte, since it's never part of UTF-8.
const mark: u8 = 0xff

spec fn attempt(is_retry: Bool) -> Attempt {
  Attempt { number: if is_retry { 1 } else { 0 } }
}

// The engine allows one retry that changes every changeable value, and no other.
pub proof fn changeable_values_can_change(terms: [Term], path: [Int]) {
  require every term in terms { can_be_written(term) }

  spec asked = terms.flat_map(term => questions_in(term, path))
  spec world = world_for(asked)
  claim every term in terms {
    (world.value(term, attempt(false), path) == world.value(term, attempt(true), path))
      == is_stable(term)
  }

  world_marks(asked)
  prove every term in terms {
    (world.value(term, attempt(false), path) == world.value(term, attempt(true), path))
      == is_stable(term)
  } by {
    // Both attempts get the planned values, and only the retry's changeable ones are marked.
    is_as_planned(term, false, path, world, asked)
    is_as_planned(term, true, path, world, asked)
    only_changes_are_marked(term, false, path)
    only_changes_are_marked(term, true, path)
    retries.values_agree(term, world, attempt(false), attempt(true), path)
  }
}

// A file is refused if it isn't UTF-8, or uses a name that has no value.
spec fn can_be_written(term: Term) -> Bool {
  match term {
    :label(text) | :number(text) => not text.bytes.has(mark)
    :unbound => false
    :request(_) | :position(_) | :outside(_, _) => true
    :item(inner, _, _) | :fields(inner, _) | :saved(_, inner) | :cached(_, inner) =>
      can_be_written(inner)
    :joined(operands)
      | :computed(_, operands)
      | :kept_refusal(_, operands) => every operand in operands { can_be_written(operand) }
  }
}

// What a value is to come to.
spec fn planned(term: Term, is_retry: Bool, path: [Int]) -> Datum {
  match term {
    :label(text) | :number(text) => text.bytes
    :position(depth) => signed_decimal(path.get(depth) else 0)
    :joined(operands) => operands.flat_map(operand => planned(operand, is_retry, path))
    :saved(_, inner) => planned(inner, false, path)
    :cached(_, inner) => planned(inner, is_retry, path)
    else => if is_retry and not is_stable(term) { [mark] } else { [] }
  }
}

// What the retry asks of the world, to work out a value.
spec fn questions_in(term: Term, path: [Int]) -> [Question] {
  match term {
    :outside(source, site) => [:outside(source, site, attempt(true), path_to(site, path))]
    :cached(site, inner) =>
      questions_in(inner, path) + [:cacher(site, attempt(true), path_to(site, path))]
    :item(list, depth, _) =>
      questions_in(list, path) + [:item(planned(list, true, path), path.get(depth) else 0)]
    :fields(base, names) => questions_in(base, path) + [:fields(planned(base, true, path), names)]
    :joined(operands) => operands.flat_map(operand => questions_in(operand, path))
    :computed(text, operands) => operands.flat_map(operand => questions_in(operand, path))
      + [:computed(text, operands.map(operand => planned(operand, true, path)))]
    :kept_refusal(partner, key) => key.flat_map(part => questions_in(part, path))
      + [:kept_refusal(partner, key.map(part => planned(part, true, path)))]
    else => []
  }
}

// Only the retry can ask such a question.
spec fn is_marked(question: Question) -> Bool {
  match question {
    :outside(_, _, asker, _) | :cacher(_, asker, _) => asker == attempt(true)
    :fields(text, _) | :item(text, _) => text.has(mark)
    :computed(_, texts) | :kept_refusal(_, texts) => any text in texts { text.has(mark) }
    else => false
  }
}

spec fn world_for(asked: [Question]) -> World {
  marked = asked.filter(question => is_marked(question))
  answer: Datum = [mark]
  World {
    data: marked.map(question => (question, answer)),
    numbers: marked.map(question => (question, 1)),
  }
}

spec fn marks(world: World, asked: [Question]) -> Bool {
  every question: Question {
    if asked.has(question) and is_marked(question) {
      world.datum(question) == [mark] and world.number(question) == 1
    } else {
      world.datum(question) == [] and world.number(question) == 0
    }
  }
}

proof fn world_marks(asked: [Question]) { claim marks(world_for(asked), asked) }

proof fn only_changes_are_marked(term: Term, is_retry: Bool, path: [Int]) {
  require can_be_written(term)
  claim planned(term, is_retry, path).has(mark) == (is_retry and not is_stable(term))

  match term {
    :saved(_, inner) => only_changes_are_marked(inner, false, path)
    :cached(_, inner) => only_changes_are_marked(inner, is_retry, path)
    :joined(operands) => {
      prove every operand in operands {
        planned(operand, is_retry, path).has(mark) == (is_retry and not is_stable(operand))
      } by {
        only_changes_are_marked(operand, is_retry, path)
      }
    }
    else => {}
  }
}

proof fn is_as_planned(term: Term, is_retry: Bool, path: [Int], world: World, asked: [Question]) {
  require can_be_written(term), marks(world, asked)
  require not is_retry or every question in questions_in(term, path) { asked.has(question) }
  claim world.value(term, attempt(is_retry), path) == planned(term, is_retry, path)

  match term {
    :saved(_, inner) => is_as_planned(inner, false, path, world, asked)
    :item(inner, _, _) | :fields(inner, _) | :cached(_, inner) => {
      is_as_planned(inner, is_retry, path, world, asked)
      only_changes_are_marked(inner, is_retry, path)
    }
    :joined(operands) | :computed(_, operands) | :kept_refusal(_, operands) => {
      prove every operand in operands {
        world.value(operand, attempt(is_retry), path) == planned(operand, is_retry, path)
          and planned(operand, is_retry, path).has(mark) == (is_retry and not is_stable(operand))
      } by {
        is_as_planned(operand, is_retry, path, world, asked)
        only_changes_are_marked(operand, is_retry, path)
      }
    }
    else => {}
  }
}
