// Tests the checker's verdicts on random handlers, against what the model engine really does.
import random
import ./flow { Flow }
import ./model { Attempt, Engine, Sent, Spot }
import ./report
import ./rules { Finding }
import ./samples { Handler, Sample }
import ./tracing

fn traced(sample: Sample) -> Flow { tracing.add_file(Flow {}, "t.flow", sample.text) }

// What the printed report says of a handler.
data Verdict { is_safe: Bool, has_warning: Bool }

fn verdicts_on(sample: Sample) -> List<Verdict> {
  sections = report.check(traced(sample), lists_values: false).sections
  sample.handlers.map(handler => {
    start = "t.flow:{handler.line}: handler h{handler.line} is"
    section = sections.first_where(one => one.starts_with(start)) else panic("there's no verdict")
    Verdict {
      is_safe: section.starts_with("{start} safe to retry\n"),
      has_warning: section.contains(": warning: "),
    }
  })
}

// Returns what each attempt sent. They overlap and crash, until the last one runs to its end.
fn attempts_at(
  handler: Handler,
  request: Int,
  edit engine: Engine,
  edit rng: random.Rng,
) -> List<List<Sent>> {
  var attempts = List<List<Sent>>()
  for turn in 1..=4 {
    plan = Attempt { request, number: rng.below(3), steps_left: rng.below(8 * turn) }
    attempts.push(engine.run(handler, plan).sent)
    if rng.chance(0.5) { engine.cache.clear() }
  }

  attempts.push(engine.run(handler, Attempt { request, number: 3 }).sent)
  attempts
}

fn harm_from_retries(attempts: [List<Sent>], verdict: Verdict) -> Text? {
  whole = attempts[attempts.size - 1]
  for sendings in attempts {
    for at, sent in sendings {
      line = sent.spot.line
      if sent.key.is_empty() { return "line {line} can be sent twice" }
      if whole.get(at)?.spot != sent.spot { return "attempts differ over sending line {line}" }
      if whole[at].key != sent.key { return "line {line} was sent with two keys" }
      if whole[at].arguments != sent.arguments and not verdict.has_warning {
        return "line {line} was sent with other arguments, with no warning"
      }
    }
  }

  none
}

// One outside effect that's meant to happen.
data Payment { request: Int, spot: Spot, is_called_safe: Bool }

// Runs a few requests of every handler against one partner, and returns any harm that comes to a
// handler that's called safe, or that one does to another.
fn harm_in(sample: Sample, verdicts: [Verdict], world: Int) -> Text? {
  var engine = Engine { world, is_coarse: world % 2 == 0 }, rng = random.new(world)
  var accepted = Map<List<Int>, Payment>()
  for id, handler in sample.handlers {
    is_called_safe = verdicts[id].is_safe
    for request in 0..3 {
      attempts = attempts_at(handler, request, edit engine, edit rng)
      if is_called_safe and harm_from_retries(attempts, verdicts[id]) is some(harm) { return harm }
      for sent in attempts.flat_map(sendings => sendings) {
        payment = Payment { request, spot: sent.spot, is_called_safe }
        first = accepted.get_or_insert(sent.key, payment)
        if first != payment and (is_called_safe or first.is_called_safe) {
          return "line {sent.spot.line} was dropped as a duplicate of line {first.spot.line}"
        }
      }
    }
  }

  none
}

fn has_calls(body: [samples.Statement]) -> Bool {
  body.any(statement => match statement.action {
    :call(_, _, _) => true
    :branch(_, yes, no) => has_calls(yes) or has_calls(no)
    :repeat(_, _, inner) => has_calls(inner)
    :define(_, _, _) | :stop => false
  })
}

test "a handler that's called safe does no harm, wherever it crashes" {
  set_time_limit(120s)
  first_seed = each(0..10) * 3000
  var safe_with_calls = 0, with_neighbors = 0
  for seed in first_seed..first_seed + 3000 {
    sample = samples.make(seed)
    verdicts = verdicts_on(sample)
    var count = 0
    for id, handler in sample.handlers {
      if verdicts[id].is_safe and has_calls(handler.body) { count += 1 }
    }

    if count == 0 { continue }
    safe_with_calls += count
    if count > 1 { with_neighbors += count }
    for world in 0..12 {
      if harm_in(sample, verdicts, world) is some(harm) {
        panic("{harm}, in world {world}:\n{sample.text}")
      }
    }
  }

  // Otherwise a checker that called nothing safe would pass.
  expect safe_with_calls > 500 and with_neighbors > 50
}

test "the same holds for other seeds" (seed: u32, world: u16) {
  sample = samples.make(seed)
  expect harm_in(sample, verdicts_on(sample), world) is none
}

// Crashes an attempt where the finding says, and sees whether the retry does what it says.
// The checker never rules a path out, so nor does this engine.
fn is_shown(sample: Sample, found: Flow, finding: Finding, world: Int) -> Bool {
  var engine = Engine { world, is_coarse: false, takes_any_path: true }
  crash_line = found.calls[finding.call].place.line
  plan = Attempt { request: 0, number: 0, crash_line, crash_sending: 1 + world % 2 }
  handler = sample.handlers[finding.handler]
  first = engine.run(handler, plan)
  if not first.has_crashed { return false }
  engine.cache.clear()
  retry = engine.run(handler, Attempt { request: 0, number: 1 })
  last = first.sent[first.sent.size - 1]
  :changeable_guard(id) = finding.problem else return retry.sent.any(
    again => again.spot == last.spot and (again.key.is_empty() or again.key != last.key)
  )

  decision = found.decisions[id]
  guard = decision.guard else panic("only a guard is reported")
  is_skipped = not retry.sent.any(again => again.spot == last.spot)
  is_skipped
    and first.decided.any(
      before => before.spot.line == decision.place.line
        and (decision.kind == :list or (before.outcome == 1) == guard.outcome)
        and retry.decided.any(
          after => before.spot == after.spot and before.outcome != after.outcome
        )
    )
}

test "crashing at each reported point can make the retry send twice, or go another way" {
  set_time_limit(120s)
  var shown = 0
  for seed in 0..1500 {
    sample = samples.make(seed)
    found = traced(sample)
    for finding in rules.errors(found) {
      if finding.problem is :same_key_in_scope(_) | :shared_key(_) { continue }
      var world = 0
      while not is_shown(sample, found, finding, world) {
        world += 1
        if world == 500_000 { panic("no crash shows {finding}:\n{sample.text}") }
      }

      shown += 1
    }
  }

  expect shown > 500
}
