// Tests the checker's verdicts on random handlers, against what the model engine really does.
import random
import ./flow { Flow }
import ./helpers { flow_of_file, sections_for }
import ./model { Attempt, Engine, Sent, Spot }
import ./rules { Finding }
import ./samples { Handler, Sample }
import ./tree { Source }

// Says whether the printed report calls each handler safe.
fn verdicts_on(sample: Sample) -> List<Bool> {
  sections = sections_for(sample.text)
  sample.handlers.map(handler => {
    start = "t.flow:{handler.line}: handler h{handler.line} is"
    section = sections.first_where(one => one.starts_with(start)) else panic("there's no verdict")
    section.starts_with("{start} safe to retry\n")
  })
}

// The attempts overlap and crash, but for the last, which runs as far as its calls let it.
fn attempts_at(
  handler: Handler,
  request: Int,
  edit engine: Engine,
  edit rng: random.Rng,
) -> List<Attempt> {
  var attempts = List<Attempt>()
  for turn in 1..=4 {
    plan = Attempt { request, number: rng.below(3), steps_left: rng.below(8 * turn) }
    attempts.push(engine.run(handler, plan))
    if rng.chance(0.5) { engine.cache.clear() }
  }

  attempts.push(engine.run(handler, Attempt { request, number: 3 }))
  attempts
}

fn harm_from_retries(attempts: [Attempt]) -> Text? {
  whole = attempts.max_by(attempt => attempt.sent.size)?.sent else panic("there's no attempt")
  for attempt in attempts {
    if not attempt.is_cut_short and whole.get(attempt.sent.size) is some(skipped) {
      return "an attempt ended without sending line {skipped.spot.line}"
    }

    for at, sent in attempt.sent {
      line = sent.spot.line
      if sent.key.is_empty() { return "line {line} can be sent twice" }
      if whole[at].spot != sent.spot { return "attempts differ over sending line {line}" }
      if whole[at].key != sent.key { return "line {line} was sent with two keys" }
      if whole[at].arguments != sent.arguments {
        return "line {line} was sent with other arguments"
      }
    }
  }

  none
}

fn harm_from_fallbacks(all_sent: [Sent]) -> Text? {
  for fallback in all_sent {
    for sent in all_sent {
      if not sent.is_refused and fallback.instead_of.has(sent.spot) {
        return "line {sent.spot.line} was acted on, though line {fallback.spot.line} was sent"
      }
    }
  }

  none
}

// One outside effect that's meant to happen.
data Payment { request: Int, spot: Spot, is_called_safe: Bool }

const world_count = 16

fn engine_for(world: Int) -> Engine {
  match world % world_count {
    12 | 13 => Engine { world, is_coarse: true, filler: "1" }
    14 | 15 => Engine { world, is_coarse: true, filler: ":1" }
    else => Engine { world, is_coarse: world % 2 == 0 }
  }
}

// Runs a few requests of every handler against one partner, and returns any harm that comes to a
// handler that's called safe, or that one does to another.
fn harm_in(sample: Sample, verdicts: [Bool], world: Int) -> Text? {
  var engine = engine_for(world), rng = random.new(world)
  var accepted = Map<List<Text>, Payment>()
  for id, handler in sample.handlers {
    is_called_safe = verdicts[id]
    for request in 0..3 {
      attempts = attempts_at(handler, request, edit engine, edit rng)
      all_sent = attempts.flat_map(attempt => attempt.sent)
      if is_called_safe and harm_from_fallbacks(all_sent) is some(harm) { return harm }
      if is_called_safe and harm_from_retries(attempts) is some(harm) { return harm }
      for sent in all_sent {
        payment = Payment { request, spot: sent.spot, is_called_safe }
        first = accepted.get_or_insert(sent.key, payment)
        if first != payment and (is_called_safe or first.is_called_safe) {
          return "line {sent.spot.line} was dropped as a duplicate of line {first.spot.line}"
        }
      }
    }
  }

  none
}

fn has_calls(body: [samples.Statement]) -> Bool {
  samples.flattened(body).any(statement => statement.action is :call(_, _, _, _))
}

fn has_fallback(handler: Handler) -> Bool {
  samples.failure_blocks_in(handler.body).any(block => has_calls(block.body))
}

// A call whose whole key is a sum can only be safe if that's a joined text.
fn has_joined_key(handler: Handler) -> Bool {
  samples.flattened(handler.body).any(statement => statement.action is :call(_, [:sum(_, _)], _, _))
}

test "joined keys that are called safe are never shared, even if an id holds their separator" {
  set_time_limit(120s)
  var safe = 0, harmful = 0
  for seed in 0..3000 {
    sample = samples.make_joined(seed)
    harm =
      List.filled_by(4, n => 12 + n).filter_map(world => harm_in(sample, [true], world)).first()
    if harm is not none { harmful += 1 }
    if verdicts_on(sample) == [false] { continue }
    if harm is some(found) { panic("{found}:\n{sample.text}") }
    safe += 1
  }

  // Otherwise a checker that refused them all would pass, or a model whose pieces stayed apart.
  expect safe > 200 and harmful > 1000
}

// Otherwise a model whose calls never failed would pass.
test "the model finds fallbacks that pay twice, if every handler is called safe" {
  var count = 0
  for seed in 0..500 {
    sample = samples.make(seed)
    harm = harm_in(sample, sample.handlers.map(_ => true), seed) else continue
    if harm.contains("was acted on") { count += 1 }
  }

  expect count >= 10
}

test "a handler that's called safe does no harm, wherever it crashes" {
  set_time_limit(120s)
  first_seed = each(0..10) * 5000
  var safe_with_calls = 0, with_neighbors = 0, with_fallbacks = 0, with_joins = 0
  for seed in first_seed..first_seed + 5000 {
    sample = samples.make(seed)
    verdicts = verdicts_on(sample)
    var count = 0
    for id, handler in sample.handlers {
      if verdicts[id] and has_calls(handler.body) { count += 1 }
      if verdicts[id] and has_fallback(handler) { with_fallbacks += 1 }
      if verdicts[id] and has_joined_key(handler) { with_joins += 1 }
    }

    if count == 0 { continue }
    safe_with_calls += count
    if count > 1 { with_neighbors += count }
    for world in 0..world_count {
      if harm_in(sample, verdicts, world) is some(harm) {
        panic("{harm}, in world {world}:\n{sample.text}")
      }
    }
  }

  // Otherwise a checker that called nothing safe would pass.
  expect safe_with_calls > 500 and with_neighbors > 50 and with_fallbacks > 10 and with_joins > 10
}

test "for any seed and world, a handler that's called safe does no harm" (seed: u32, world: u16) {
  sample = samples.make(seed)
  expect harm_in(sample, verdicts_on(sample), world) is none
}

// A `-` is treated as a `+` that doesn't join is.
test "joining adds no error, and changes no value's class" {
  for seed in 0..2000 {
    text = samples.make(seed).text
    joined = flow_of_file(text)
    unjoined = flow_of_file(text.replace(" + ", " - "))
    expect joined.graph.causes == unjoined.graph.causes
    before = rules.errors(unjoined)
    for found in rules.errors(joined) {
      expect before.has(found)
        or (found.problem is :shared_key(_)
          and before.any(other => other.call == found.call and other.problem is :shared_key(_)))
    }
  }
}

test "every error that's found is printed, under its own handler" {
  for seed in 0..1000 {
    text = samples.make(seed).text
    errors = rules.errors(flow_of_file(text))
    for id, section in sections_for(text) {
      expect section.count(": error: ") == errors.count(found => found.handler == id)
    }
  }
}

type Rarity =
  | key_of_another_handler
  | key_from_answer
  | guard_from_answer
  | uuid_from_outside_loop
  | argument_after_second
  | guard_from_refusal
  | guard_from_timeout

fn is_from(source: Source, traced: Flow, value: Size) -> Bool {
  traced.graph.causes[value] is some(cause) and traced.graph.recipes[cause] == :outside(source)
}

fn is_guard_from(source: Source, traced: Flow, found: Finding) -> Bool {
  found.problem is :changeable_guard(id) and is_from(source, traced, traced.decisions[id].value)
}

fn is_case_of(rarity: Rarity, traced: Flow, found: Finding) -> Bool {
  call = traced.calls[found.call]
  match rarity {
    :key_of_another_handler =>
      found.problem is :shared_key(other) and traced.calls[other].handler != call.handler
    :key_from_answer =>
      found.problem == :changeable_key and call.key.any(part => is_from(:answer, traced, part))
    :guard_from_answer => is_guard_from(:answer, traced, found)
    :guard_from_refusal => is_guard_from(:refusal, traced, found)
    :guard_from_timeout => is_guard_from(:timeout, traced, found)
    :uuid_from_outside_loop => found.problem is :same_key_in_scope(_)
      and call.parts.any(part => part.pieces is [:uuid(_, _)])
    :argument_after_second => found.problem == :changeable_arguments
      and call.arguments.first_items(2).all(argument => traced.graph.is_stable(argument))
  }
}

// A checker that missed a mistake is only caught by a handler that has no other.
test "the samples have each of the rarer mistakes as a handler's only one" {
  set_time_limit(120s)
  var counts = List.filled(Rarity.all.size, 0)
  for seed in 0..25_000 {
    traced = flow_of_file(samples.make(seed).text)
    errors = rules.errors(traced)
    for found in errors {
      if errors.count(other => other.handler == found.handler) > 1 { continue }
      for rarity in Rarity.all {
        if is_case_of(rarity, traced, found) { counts[Int(rarity)] += 1 }
      }
    }
  }

  expect counts.all(count => count >= 10)
}
