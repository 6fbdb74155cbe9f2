// Tests the checker's verdicts on random handlers, against what the model engine really does.
import random
import ./flow { Flow }
import ./model { Attempt, Engine, Sent }
import ./rules { Finding }
import ./samples { Sample }
import ./tracing

fn traced(sample: Sample) -> Flow { tracing.add_file(Flow {}, "t.flow", sample.text) }

// Runs a few requests, each with attempts that overlap and crash, and returns the harm done.
fn harm_in(sample: Sample, world: Int) -> Text? {
  var engine = Engine { world, is_coarse: world % 2 == 0 }, rng = random.new(world)
  var accepted = Set<List<Int>>()
  for request in 0..3 {
    var earlier = List<List<Sent>>()
    for turn in 1..=4 {
      plan = Attempt { request, number: rng.below(3), steps_left: rng.below(8 * turn) }
      earlier.push(engine.run(sample.body, plan).sent)
      if rng.chance(0.5) { engine.cache.clear() }
    }

    whole = engine.run(sample.body, Attempt { request, number: 3 }).sent
    if earlier.any(sent => sent != whole.first_items(sent.size)) {
      return "attempts sent different calls or keys"
    }

    for sent in whole {
      if sent.key.is_empty() { return "line {sent.spot.line} can be sent twice" }
      if accepted.has(sent.key) { return "line {sent.spot.line} was dropped as a duplicate" }
      accepted.add(sent.key)
    }
  }

  none
}

test "a handler that's called safe does no harm, wherever it crashes" {
  set_time_limit(120s)
  var safe_with_calls = 0
  for seed in 0..30_000 {
    sample = samples.make(seed)
    found = traced(sample)
    if found.calls.is_empty() or not rules.errors(found).is_empty() { continue }
    safe_with_calls += 1
    for world in 0..12 {
      if harm_in(sample, world) is some(harm) { panic("{harm}, in world {world}:\n{sample.text}") }
    }
  }

  expect safe_with_calls > 5000
}

test "the same holds for other seeds" (seed: u32, world: u16) {
  sample = samples.make(seed)
  if rules.errors(traced(sample)).is_empty() { expect harm_in(sample, world) is none }
}

// Crashes an attempt where the finding says, and sees whether the retry does what it says.
// The checker never rules a path out, so nor does this engine.
fn is_shown(sample: Sample, found: Flow, finding: Finding, world: Int) -> Bool {
  var engine = Engine { world, is_coarse: false, takes_any_path: true }
  crash_line = found.calls[finding.call].place.line
  plan = Attempt { request: 0, number: 0, crash_line, crash_sending: 1 + world % 2 }
  first = engine.run(sample.body, plan)
  if not first.has_crashed { return false }
  engine.cache.clear()
  retry = engine.run(sample.body, Attempt { request: 0, number: 1 })
  last = first.sent[first.sent.size - 1]
  :changeable_guard(id) = finding.problem else return retry.sent.any(
    again => again.spot == last.spot and (again.key.is_empty() or again.key != last.key)
  )

  decision = found.decisions[id]
  guard = decision.guard else panic("only a guard is reported")
  is_skipped = not retry.sent.any(again => again.spot == last.spot)
  is_skipped
    and first.decided.any(
      before => before.spot.line == decision.place.line
        and (decision.kind == :list or (before.outcome == 1) == guard.outcome)
        and retry.decided.any(
          after => before.spot == after.spot and before.outcome != after.outcome
        )
    )
}

test "crashing at each reported point can make the retry send twice, or go another way" {
  set_time_limit(120s)
  var shown = 0
  for seed in 0..1500 {
    sample = samples.make(seed)
    found = traced(sample)
    for finding in rules.errors(found) {
      if finding.problem is :same_key_in_scope(_) | :shared_key(_) { continue }
      var world = 0
      while not is_shown(sample, found, finding, world) {
        world += 1
        if world == 500_000 { panic("no crash shows {finding}:\n{sample.text}") }
      }

      shown += 1
    }
  }

  expect shown > 500
}
