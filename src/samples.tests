// Makes random handlers, both as source text and as a tree that model.tests can run. Most are
// nearly right, since a handler with a single mistake is the one that could slip through.
import random

pub type Term =
  | number(Int)
  | name(Text)
  | field(Text, Text)
  | draw(function: Text)
  | sum(Term, Term)

pub data Statement { line: Int, action: Action }

pub type Action =
  | define(keyword: Text, name: Text, Term)
  | call(key: List<Term>)
  | branch(Term, List<Statement>, List<Statement>)
  | repeat(Term, List<Statement>)  // Its names are n and x, followed by its line.
  | stop

pub data Sample { text: Text, body: List<Statement> }

type Writer { rng: random.Rng, lines: List<Text> }

// What a statement can see: every name, and the lines of the loops around it.
type View { names: List<Text>, loops: List<Int> = [], depth: Int = 0 }

pub fn make(seed: Int) -> Sample {
  var writer = Writer { rng: random.new(seed), lines: [`handler h(r unique id) {`] }
  body = writer.block(View { names: ["r"] })
  Sample { text: writer.lines.join("\n") + "\n\}", body }
}

fn Writer.pick<T: Copy>(edit self, choices: [T]) -> T { choices[@rng.below(choices.size)] }

fn Writer.block(edit self, take outer: View) -> List<Statement> {
  var view = outer, body = List<Statement>()
  count = if view.depth == 0 { @rng.between(2, 6) } else { @rng.between(0, 3) }
  for _ in 0..count {
    line = @lines.size + 1
    body.push(Statement { line, action: @action(line, edit view) })
    if always_returns(body) { return body }
  }

  if view.depth > 0 and @rng.chance(0.25) {
    @lines.push("return")
    body.push(Statement { line: @lines.size, action: :stop })
  }

  body
}

fn always_returns(body: [Statement]) -> Bool {
  last = body.last() else return false
  last.action is :stop
    or (last.action is :branch(_, yes, no) and always_returns(yes) and always_returns(no))
}

fn Writer.action(edit self, line: Int, edit view: View) -> Action {
  keyword: Text = @pick(["let", "let", "save", "save", "cache"])
  match @rng.below(if view.depth < 3 { 11 } else { 7 }) {
    0..=2 => {
      term = if @rng.chance(0.25) { Term.draw("uuid()") } else { @term(view) }
      @lines.push("{keyword} v{line} = {spelled(term)}")
      view.names.push("v{line}")
      :define(keyword, "v{line}", term)
    }
    3 => {
      name = @pick(view.names)
      keeper = if keyword == "cache" { "cache" } else { "save" }
      @lines.push("{keeper} {name}")
      :define(keeper, name, :name(name))
    }
    4..=6 => {
      key = @key(line, view)
      clause = if key.is_empty() { "" } else { "key ({key.map(spelled).join(", ")})" }
      @lines.push("call p.op{line}() {clause}")
      :call(key)
    }
    7..=8 => {
      term = @term(view)
      inner = View { ..view, depth: view.depth + 1 }
      @lines.push("if {spelled(term)} > {line} \{")
      yes = @block(inner)
      @lines.push(`} else {`)
      no = @block(inner)
      @lines.push(`}`)
      :branch(term, yes, no)
    }
    else => {
      term = @term(view)
      @lines.push("for n{line}, x{line} in hash({spelled(term)}, {line}).items unique id \{")
      var inner = View { ..view, depth: view.depth + 1 }
      inner.names += ["n{line}", "x{line}"]
      inner.loops.push(line)
      body = @block(inner)
      @lines.push(`}`)
      :repeat(term, body)
    }
  }
}

fn Writer.term(edit self, view: View) -> Term {
  match @rng.below(12) {
    0 => :number(@rng.below(3))
    1 => :draw("uuid()")
    2 => :draw(@pick(["now()", "random()", "uuid()", "lookup(1)"]))
    3..=4 => :field(@pick(view.names), @pick(["id", "kind"]))
    5 => :sum(@term(view), @term(view))
    else => :name(@pick(view.names))
  }
}

fn Writer.key(edit self, line: Int, view: View) -> List<Term> {
  match @rng.below(20) {
    0 => return []
    1..=2 => return [:name(view.names[view.names.size - 1])]
    3..=4 => return [:name(@pick(view.names))]
    else => {}
  }

  var key: List<Term> = [
    :number(if @rng.chance(0.8) { line } else { @rng.below(3) }),
    :field("r", "id"),
  ]
  for at in view.loops {
    key.push(if @rng.chance(0.5) { :name("n{at}") } else { :field("x{at}", "id") })
  }

  if @rng.chance(0.2) { key[@rng.below(key.size)] = @term(view) }
  if @rng.chance(0.3) { key.push(@term(view)) }
  key
}

fn spelled(term: Term) -> Text {
  match term {
    :number(n) => "{n}"
    :name(name) => name
    :field(name, field) => "{name}.{field}"
    :draw(function) => function
    :sum(a, b) => "({spelled(a)} + {spelled(b)})"
  }
}
