// Decides which values are stable: the same in every attempt at one request.
import ./tree { Source }

// A position in a Graph.
pub type ValueId = Size

// How an attempt comes by a value.
pub type Recipe =
  | request
  | outside(Source)
  | saved(ValueId)          // Every attempt gets what the first one to arrive had.
  | derived(List<ValueId>)  // A constant has no inputs. A cache may be lost, so it only derives.

// Values in the order they were made. A changeable one has a cause: an outside value that reaches
// it without passing through a checkpoint.
pub type Graph { pub readonly recipes: List<Recipe> = [], pub readonly causes: List<ValueId?> = [] }
  claim @causes.size == @recipes.size
  claim every id in 0..@recipes.size {
    match @recipes[id] {
      :request | :saved(_) => @causes[id] is none
      :outside(_) => @causes[id] == id
      :derived(inputs) => (every input in inputs { input < id })
        and (@causes[id] is none) == (every input in inputs { @causes[input] is none })
    }
  }

pub fn Graph.new() -> Graph { Graph {} }

pub fn Graph.add(edit self, take recipe: Recipe) -> ValueId {
  require if recipe is :derived(inputs) { inputs.all(input => input < @recipes.size) }
  claim result == (old @recipes).size and @recipes == old @recipes + [old recipe]
  claim every id in 0..result { @causes[id] == (old @causes)[id] }

  id = @recipes.size
  cause: ValueId? = match recipe {
    :request | :saved(_) => none
    :outside(_) => id
    :derived(inputs) => if @first_changeable(inputs) is some(input) { @causes[input] } else { none }
  }

  @recipes.push(recipe)
  @causes.push(cause)
  id
}

pub fn Graph.is_stable(self, id: ValueId) -> Bool { @causes[id] is none }

pub fn Graph.first_changeable(self, ids: [ValueId]) -> ValueId? {
  ids[try ids.find_where(id => not @is_stable(id))]
}
