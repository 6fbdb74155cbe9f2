// Decides which values are stable: the same in every attempt at one request.
import ./tree { Source }

// A position in a Graph.
pub type ValueId = Size

// How an attempt comes by a value.
pub type Recipe =
  | request
  | outside(Source)
  | saved(ValueId)          // Every attempt gets what the first one to arrive had.
  | derived(List<ValueId>)  // A constant has no inputs. A cache may be lost, so it only derives.

// Values in the order they were made. A changeable one has a cause: an outside value that reaches
// it without passing through a checkpoint.
pub type Graph { pub readonly recipes: List<Recipe> = [], pub readonly causes: List<ValueId?> = [] }
  claim @causes.size == @recipes.size
  claim every id in 0..@recipes.size {
    match @recipes[id] {
      :request | :saved(_) => @causes[id] is none
      :outside(_) => @causes[id] == id
      :derived(inputs) => (every input in inputs { input < id })
        and (@causes[id] is none) == (every input in inputs { @causes[input] is none })
    }
  }

pub fn Graph.new() -> Graph { Graph {} }

pub fn Graph.add(edit self, take recipe: Recipe) -> ValueId {
  require if recipe is :derived(inputs) { inputs.all(input => input < @recipes.size) }
  claim result == (old @recipes).size and @recipes == old @recipes + [old recipe]
  claim every id in 0..result { @causes[id] == (old @causes)[id] }

  id = @recipes.size
  cause: ValueId? = match recipe {
    :request | :saved(_) => none
    :outside(_) => id
    :derived(inputs) => if @first_changeable(inputs) is some(input) { @causes[input] } else { none }
  }

  @recipes.push(recipe)
  @causes.push(cause)
  id
}

pub fn Graph.is_stable(self, id: ValueId) -> Bool { @causes[id] is none }

pub fn Graph.first_changeable(self, ids: [ValueId]) -> ValueId? {
  ids[try ids.find_where(id => not @is_stable(id))]
}

// An attempt is a list with a number for each value, which stands for what that value came to.
pub spec fn agree(attempts: [List<Int>], id: Int) -> Bool {
  every a in attempts {
    every b in attempts { a.get(id) == b.get(id) }
  }
}

// All that's assumed of the engine: it delivers the same request, a checkpoint is written once, and
// a computation depends on its inputs alone. An outside value may be anything on any attempt.
pub spec fn are_retries(recipes: [Recipe], attempts: [List<Int>]) -> Bool {
  every id in 0..recipes.size {
    match recipes[id] {
      :request | :saved(_) => agree(attempts, id)
      :outside(_) => true
      :derived(inputs) => if every input in inputs { agree(attempts, input) } {
        agree(attempts, id)
      }
    }
  }
}

// However often a request is retried, a value that's called stable never changes.
pub proof fn stable_values_never_change(graph: Graph, attempts: [List<Int>], id: ValueId) {
  require are_retries(graph.recipes, attempts), id < graph.recipes.size
  claim if graph.is_stable(id) { agree(attempts, id) }
  decreases id

  if graph.recipes[id] is :derived(inputs) {
    prove every input in inputs {
      if graph.is_stable(input) { agree(attempts, input) }
    } by {
      stable_values_never_change(graph, attempts, input)
    }
  }
}

// No value is called changeable needlessly: those assumptions allow a retry that changes them all.
pub proof fn changeable_values_can_change(graph: Graph, first: List<Int>, retry: List<Int>) {
  require first.size == graph.recipes.size, retry.size == graph.recipes.size
  require every id in 0..first.size { (first[id] == retry[id]) == (graph.causes[id] is none) }
  claim are_retries(graph.recipes, [first, retry])
}
