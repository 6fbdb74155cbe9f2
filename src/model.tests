// A plain workflow engine, which really runs a sample, crashes it and retries it. It's written
// from README.md's account of an attempt, and shares nothing with the checker.
import fnv
import ./samples { Failure, FailureBlock, Handler, Statement, Term }

// Where an attempt is: its line, and its position in each loop.
pub data Spot { line: Int, positions: List<Int> = [] }

pub data Sent {
  spot: Spot,
  key: List<Text>,
  arguments: List<Text>,
  instead_of: List<Spot>,    // the calls whose failure blocks it was sent from
  is_refused: Bool = false,  // Otherwise the partner acts on it, even if it times out.
}

// A loop decides before each pass whether there's another item.
pub data Decided { spot: Spot, value: Int, outcome: Bool }

// What a name, a key, a condition or a list came to.
pub data Seen { line: Int, what: Text, contents: List<Text> }

pub data Engine {
  world: Int,       // This seeds the requests, and what the operators do.
  is_coarse: Bool,  // Coarse values are often equal by chance, which makes keys collide.
  // If there is one, ids and coarse values are 1 with this added a few times, and so run together.
  filler: Text? = none,
  checkpoints: Map<Text, Value> = Map(),
  cache: Map<Text, Value> = Map(),
  keeps_refusals: Bool = false,
  // the first decision on each key, if the partner keeps it
  refusals: Map<List<Text>, Bool> = Map(),
}

pub data Value {
  content: Text,        // how it's written out
  joins: Bool = false,  // It's a quoted text, or is joined from one.
  // A request or an item may have a field that's promised to be unique.
  unique_field: Text? = none,
  id: Int = 0,
}

// An attempt crashes when it runs out of steps, or right after it sends one call. Its number fixes
// what it draws, so running it again for more steps resumes it.
pub data Attempt {
  request: Int,
  number: Int,
  steps_left: Int = 1_000_000,
  crash_after: Spot? = none,
  // The outcome of each decision in turn. A steered attempt can take any path, and stops where its
  // route runs out. As for the checker, each operator's result depends on all of its operands.
  route: List<Bool>? = none,
  stopped_at: Spot? = none,
  is_cut_short: Bool = false,     // by a crash, or by a failure with no block
  failed_calls: List<Spot> = [],  // those whose failure blocks it's in
  draws: Int = 0,
  sent: List<Sent> = [],
  decided: List<Decided> = [],
  seen: List<Seen> = [],
}

// Two passes are enough for a return to skip a later item.
const max_steered_passes = 2

pub fn Engine.run(edit self, handler: Handler, take plan: Attempt) -> Attempt {
  var attempt = plan
  @keeps_refusals = handler.keeps_refusals
  content = @mix("request {attempt.request} of {handler.line}")
  request = Value { content, unique_field: handler.unique_field, id: attempt.request }
  attempt.see(handler.line, "r", [content])
  _ = @block(handler.body, Map.of_pairs([("r", request)]), Spot { line: 0 }, edit attempt)
  attempt
}

fn Engine.hash(self, text: Str) -> Int { Int(fnv.hash_64("{text} in {@world}.") >> 20) }

fn Engine.mix(self, text: Str) -> Text {
  if @is_coarse { @written(@hash(text) % 3) } else { "{@hash(text)}" }
}

fn Engine.written(self, number: Int) -> Text {
  if @filler is some(filler) { "1" + filler.repeat(number) } else { "{number}" }
}

fn Attempt.see(edit self, line: Int, what: Str, contents: [Text]) {
  @seen.push(Seen { line, what, contents: copy contents })
}

// Returns false, as a block does when its attempt has ended.
fn Attempt.cut_short(edit self) -> Bool {
  @is_cut_short = true
  false
}

// Returns none if the attempt's route has run out.
fn Attempt.decide(edit self, spot: Spot, value: Int, unsteered: Bool) -> Bool? {
  outcome = if @route is some(route) { route.get(@decided.size) } else { unsteered }
  if outcome is none { @stopped_at = spot }
  @decided.push(Decided { spot, value, outcome: try outcome })
  outcome
}

// Returns false if the attempt has ended.
fn Engine.block(
  edit self,
  body: [Statement],
  take outer: Map<Text, Value>,
  around: Spot,
  edit attempt: Attempt,
) -> Bool {
  var names = outer
  for statement in body {
    attempt.steps_left -= 1
    if attempt.steps_left < 0 { return attempt.cut_short() }
    spot = Spot { ..around, line: statement.line }
    match statement.action {
      :define(keyword, name, term) => {
        value = @evaluate(term, names, spot, edit attempt)
        names[name] = @keep(keyword, value, spot, attempt)
        attempt.see(spot.line, name, [names[name].content])
      }
      :call(arguments, key, keyword, blocks) => {
        var sent = Sent {
          spot,
          arguments: @evaluate_all(arguments, names, spot, edit attempt),
          key: @evaluate_all(key, names, spot, edit attempt),
          instead_of: attempt.failed_calls,
        }

        sent.is_refused = @refuses(sent, blocks, attempt)
        attempt.sent.push(sent)
        attempt.see(spot.line, "key", sent.key)
        if attempt.crash_after == spot { return attempt.cut_short() }
        if not @handle_failure(sent, blocks, names, edit attempt) { return false }
        if keyword is some(word) {
          answer = @keep(word, @answer(sent, attempt), spot, attempt)
          attempt.see(spot.line, "v{spot.line}", [answer.content])
          names["v{spot.line}"] = answer
        }
      }
      :branch(term, yes, no) => {
        value = @evaluate(term, names, spot, edit attempt)
        attempt.see(spot.line, "condition", [value.content])
        is_true = @hash("{value.content} > {spot.line}") % 2 == 1
        outcome = attempt.decide(spot, @hash(value.content), is_true) else return false
        if not @block(if outcome { yes } else { no }, names, spot, edit attempt) { return false }
      }
      :repeat(term, unique_field, inner) => {
        value = @evaluate(term, names, spot, edit attempt)
        list = @hash("list {value.content} at {spot.line}")
        attempt.see(spot.line, "list", ["{list}"])
        is_steered = attempt.route is not none
        for position in 0..if is_steered { max_steered_passes } else { 3 } {
          var within = copy spot
          within.positions.push(position)
          has_item = attempt.decide(within, list, position < list % 4) else return false
          if not has_item { break }
          id = if is_steered { list + position } else { (list / 4 + position) % 3 }
          content = @mix("item {position} of {list}")
          names["x{spot.line}"] = Value { content, unique_field, id }
          names["n{spot.line}"] = Value { content: "{position}" }
          attempt.see(spot.line, "x{spot.line}", [content])
          attempt.see(spot.line, "n{spot.line}", ["{position}"])
          if not @block(inner, names, within, edit attempt) { return false }
        }
      }
      :stop => return false
    }
  }

  true
}

// A number that differs with each sending.
fn Engine.luck(self, failure: Failure, sent: Sent, attempt: Attempt) -> Int {
  @hash("{failure} at {sent.spot} of attempt {attempt.number} at {attempt.request}")
}

// A failure with no block is rare, so that most attempts get far.
fn Engine.is_unlucky(
  self,
  failure: Failure,
  sent: Sent,
  blocks: [FailureBlock],
  attempt: Attempt,
) -> Bool {
  odds = if blocks.any(block => block.failure == failure) { 2 } else { 32 }
  @luck(failure, sent, attempt) % odds == 0
}

fn Engine.is_final(self, sent: Sent) -> Bool { @keeps_refusals and not sent.key.is_empty() }

fn Engine.refuses(edit self, sent: Sent, blocks: [FailureBlock], attempt: Attempt) -> Bool {
  is_refused = @is_unlucky(:refusal, sent, blocks, attempt)
  if @is_final(sent) { @refusals.get_or_insert(sent.key, is_refused) } else { is_refused }
}

// Runs the block for the call's failure, if it failed. Returns false if the attempt has ended.
fn Engine.handle_failure(
  edit self,
  sent: Sent,
  blocks: [FailureBlock],
  names: Map<Text, Value>,
  edit attempt: Attempt,
) -> Bool {
  for failure in [Failure.timeout, Failure.refusal] {
    (has_failed, value) = match failure {
      :timeout => (@is_unlucky(failure, sent, blocks, attempt), @luck(failure, sent, attempt))
      :refusal if @is_final(sent) => (sent.is_refused, @hash("decision on {sent.key}"))
      :refusal => (sent.is_refused, @luck(failure, sent, attempt))
    }

    block = blocks.first_where(one => one.failure == failure) else {
      if has_failed and attempt.route is none { return attempt.cut_short() }
      continue
    }

    spot = Spot { ..sent.spot, line: block.line }
    attempt.see(spot.line, "condition", ["{value}"])
    outcome = attempt.decide(spot, value, has_failed) else return false
    if not outcome { continue }
    attempt.failed_calls.push(sent.spot)
    goes_on = @block(block.body, names, spot, edit attempt)
    _ = attempt.failed_calls.pop()
    return goes_on
  }

  true
}

fn Engine.keep(edit self, keyword: Str, value: Value, spot: Spot, attempt: Attempt) -> Value {
  slot = "{attempt.request} {spot.line} {spot.positions}"
  match keyword {
    "save" => @checkpoints.get_or_insert(slot, value)
    "cache" => @cache.get_or_insert(slot, value)
    else => value
  }
}

// A partner may answer each attempt differently, and may hand back a part of the key.
fn Engine.answer(self, sent: Sent, attempt: Attempt) -> Value {
  moment = "answer at {sent.spot} to attempt {attempt.number} at {attempt.request}"
  if @is_coarse and sent.key.get(@hash(moment) % 4) is some(part) { return Value { content: part } }
  Value { content: @mix(moment) }
}

fn Engine.evaluate_all(
  self,
  terms: [Term],
  names: Map<Text, Value>,
  spot: Spot,
  edit attempt: Attempt,
) -> List<Text> {
  var contents = List<Text>()
  for term in terms {
    contents.push(@evaluate(term, names, spot, edit attempt).content)
  }

  contents
}

fn Engine.evaluate(
  self,
  term: Term,
  names: Map<Text, Value>,
  spot: Spot,
  edit attempt: Attempt,
) -> Value {
  match term {
    :number(n) => Value { content: "{n}" }
    :text(text) => Value { content: text, joins: true }
    :name(name) => names[name]
    :field(name, field) => {
      if names[name].unique_field == field { return Value { content: @written(names[name].id) } }
      Value { content: @mix("{field} of {names[name].content}") }
    }
    :draw(function) => {
      attempt.draws += 1
      moment = "draw {attempt.draws} {spot} of attempt {attempt.number} at {attempt.request}"
      Value {
        content: if function == "uuid()" { @hash(moment).zero_pad(14) } else { @mix(moment) },
      }
    }
    :sum(a, b) => {
      left = @evaluate(a, names, spot, edit attempt)
      right = @evaluate(b, names, spot, edit attempt)
      if left.joins {
        return Value { content: left.content + right.content, joins: true }
      }

      Value { content: @mix("{left.content} + {right.content}") }
    }
    :choice(condition, a, b) => {
      parts = @evaluate_all([condition, a, b], names, spot, edit attempt)
      if attempt.route is not none { return Value { content: @mix("choice of {parts}") } }
      Value { content: parts[1 + @hash("truth of {parts[0]}") % 2] }
    }
  }
}
